# Reviews

## 2027-01-07, at f563c46
**No bug found.**

### What was tried
All of this was against the built server, over loopback.
- Coming back in a pause and in mid-storm, after `quit`, a close and a reset, at once and repeatedly, in capitals, and with no arrivals left.
- 150 seconds of random commands, drops and returns by 560 clients in 80 towns, with two competing for one name in each. In 20,467 returns and 4,692 reports as players read them, the rain and points added up, no storm was skipped, no district changed names, and every bot had an order. Nothing was logged, and every town was free afterward.
- Talk with control characters, direction marks, invalid UTF-8, emoji, wide letters and combining accents, and messages at the five-line limit. Lines of 400 bytes, 401 and 3 MB, pipelined commands, a half-closed connection, five 12-letter names, bad `--seconds` and a restart.
- A player who floods `look` and never reads. The storm broke on time, and they were dropped after a minute.
- 12,000 towns made and abandoned, which left the server at 3 MB. 10,000 towns with four sharp bots each, started at once, all finished their games in 147 MB. A bystander's slowest reply took 5 seconds, at 100 times the load that NOTES.md promises.

### For the owner to decide
README.md or NOTES.md allows each of these, but each can hurt a player. The worst are first.
1. **A rival can play a leaver's district, and lock them out.** In a storm, Bob orders `clear outfall` and drops. Ann, on a second connection, types `join bob` and `close alder`. While she stays, Bob's own `join bob` gets `That town is in the middle of a game.` She quits and he comes back, but he's shown no order, and the report has `bob` and `close alder`. If she joins in a pause, she also reads Birch's next forecast, and can give an order and quit, so that it's reported as `bob*`'s. The others hear only that Bob came and went. Should coming back need a password?
2. **Someone who comes back in mid-storm plays that storm blind, if at all.** Bob reads his forecast, drops and is back at once. The ticket shows him the game "as by `look`" and has him play "like anyone else". He gets no forecast or order, and is offered a choice, with `The storm breaks in 90 seconds, or when everyone has given an order.` It breaks when Ann and Cat have ordered, with the stand-in's order under his name, and his own gets `Too late`. If they had already ordered, his drop breaks it at once. Players have up to 90 seconds for a storm and a pause has 10, so this is likely to be the usual return. These are the two open questions in NOTES.md.
3. **A connection that dies silently keeps its player out.** With Bob's old connection left open and silent, `join bob` gets `That town is in the middle of a game. Try another: join NAME TOWN`, which doesn't say why. He has no stand-in meanwhile, so each storm waits for its deadline. The ticket requires the refusal, but losing a wireless signal can look just like this. How long the server takes to notice a dead link wasn't measured.
4. **Someone who plays alone with bots can't come back.** Ann adds two bots, starts, plays a storm and drops for a tenth of a second. Her `join ann` makes a new town, and the game is gone. The ticket says that a town goes with its last person.
5. **A stranger can keep people out of a town.** While Ann waits for Bob, a stranger types `join zed`, `add bot`, `start` and `quit`, and Bob is refused until that game ends. In a game, joining and quitting seven times under another leaver's name used up the arrivals, and Bob's return was refused until there was another, 2 seconds later.

### What's called proved
Each of these slips, made in a scratch copy, still passed `stet prove`. None is in the program, but README.md should call these jobs only tested.
- Refusing every return with `Too many have just come and gone`.
- Showing a player their hill's and quay's rain swapped.
- Giving twice the `--seconds` for each storm.
- Taking the wrong name out of a town when a connection ends.
- Going straight from storm 1 to storm 5.
- Replacing the rain that was dealt with 50 units on every street.

## 2027-01-07, second review, at 769d94a
**No bug found.**

### What was tried
All of this was against the built server, over loopback, in places where the first review didn't look.
- Links that really die, in the lobby and in a game, by having a client's socket discard every packet. See 1 below.
- Holding up another town's storm with 1, 20 and 500 connections that stream blank lines, `look`, `rules` or one endless line, and read their replies. No deadline was more than a quarter of a second late.
- A full server, at 14,936 connections. The next visitor was told so, a game kept its deadline, and a player who dropped came back.
- 1,836 ways to type an order, right and wrong, from every district of towns of three, four and five. Each was taken or refused correctly, and `look` marked the last good one.
- Every Unicode character in talk. Only control characters, line separators, direction marks and 128 private-use characters were refused. The rest arrived whole, under the speaker's name and within 80 columns.
- Fairness and bots, in 170,000 storms as a player reads them. With random orders, each of three districts scored in 36% of 100,000 storms. Sharp bots and stand-ins scored in 57 to 58% with three districts and 42% with five, as README.md says. Ten restarts gave ten different first deals.
- Three million commands on one connection, and 100,000 games left after one storm. The server stayed at 3 MB.
- Freezing the server for 25 seconds across a deadline, shutting it down in mid-storm, a port that's in use, telnet's opening bytes, a last line with no end, and names and talk that look like commands or HTTP.

### For the owner to decide
README.md or NOTES.md allows both of these. The first review's five still stand.
1. **A dead link keeps its player out for about 16 minutes, which is longer than a game.** This measures the first review's third point. Bob's link dies in storm 1, with 90 seconds to order, and Ann and Cat order at once in every storm. Bob gets no stand-in, and all five storms wait for their deadlines, so the game takes 8 minutes. From a new connection, his `join bob` gets `That town is in the middle of a game.` after each of the first four, and `That name is taken.` once the game has ended. The others got `bob has left` after 939 seconds, and after 1,034 in a town where nobody ordered. In a lobby with no news, it took 192. So someone whose phone or laptop changes networks can't come back at all, though that's a common way to drop. Should the server give up on a dead link sooner?
2. **An order that's held up for longer than the pause counts for the next storm.** With `--seconds 5`, Bob sends `weigh hill` in storm 1, but the end of his line arrives only after storm 2 is forecast, as it could on a stalled link. Ann and Cat have ordered, so storm 2 breaks at once with that order, and he has no chance to change it. An order doesn't say which storm it's for.
