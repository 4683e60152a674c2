# Notes

## Rules that must always hold
1. All the rain is accounted for in whole units: in the pipes, on the streets or in the river.
2. No pipe carries more than its capacity, and nothing gets through a closed gate.
3. A cover lifts only when the water backed up beneath it exceeds its weight.
4. Water backs up only behind full pipes, and reaches a lighter cover before it lifts a heavier one.
5. The driest district scores, and no wetter one does.
6. Until a storm breaks, a district's forecast and order are secret from all but its own player, whether that's a person or a bot. They never affect another district's bot, which knows no more than a person in its place would. A leaver's district is still theirs to see, with their key.
7. Nobody can take a district from a person who is still connected, or from a bot that was added. Only someone with my key can take mine from my stand-in, and that changes nobody's points or flooding.
8. The server shows my key to nobody else.
9. Nothing that anyone does, such as going quiet, leaving or coming back, moves a deadline or holds a storm past it. A bot never holds up a storm at all.
10. After any storm breaks, my town forecasts no other for 10 seconds.
11. Nobody who tries to join is told that a town with a bot is full.
12. Whatever the others keep doing, I'm sent only a few lines a second that I didn't ask for.
13. Every line that another player wrote begins with their name, and fits on one row of an 80-column terminal.

## Other rules
### Storms
- The districts form a ring. A hill drains to the quays of the next two districts, and each quay has an outfall to the river.
- Each storm deals covers of 1 to 4, mains of 2 to 5 and outfalls of 4 to 6. A district gets 16 to 18 units of rain, of which 7 to 15 fall on its hill.
- An order is about its player's own district, and lasts for one storm. Clearing makes a main 8 or an outfall 10, and weighing adds 2 to a cover. A closed gate beats a cleared main, and a district with no order does nothing.
- The others hear that you've given an order, but not that you've changed it. The report shows every district's rain and order.
- A cover holds as many units as it weighs, and they count as being in the pipes.
- A hill's odd unit goes down its west main. Water backs up only to a strictly lighter cover, and between equal ones it takes the fuller main. What a main carried is counted after what backed up it.
- Deadlines are checked four times a second, and a late order still counts until the next check.

### Towns
- A person's or a town's name is 1 to 12 ASCII letters or digits, and capitals make no difference.
- The roll is the order in which people joined or came back and bots were added. Districts are given out in that order: Alder, Birch, Cedar, Daisy and Elder.
- Wherever the roll call says `A game needs N more.`, it goes on ``Wait, or type `add bot`.``
- In the pause after a game, the roll call says ``In N seconds, type `start` to play.`` in place of ``Type `start` to play.``, with N rounded up. `start` gives just its sender the roll call, and isn't remembered. Nothing that players do lengthens or shortens that pause, and nothing is announced when it ends.
- A town's bots and any pause go with its last person, and a new town's first game needs no wait.
- A refused `join`, `add bot` or `remove bot` goes only to its sender, uses no arrival and changes nothing.

### Bots
- An added bot takes one of the five places. It's named `bot-N` or `easybot-N`, where N is its place among the town's bots. Everyone gets a "has joined" or "has left" line for it, and one that's displaced leaves before the person joins.
- Adding and removing are allowed in the pause after a game. They're refused with the first that applies of `Wait until this game ends.`, then `The town is full.` or `There's no bot to remove.`, and then, for adding, `Too many have just come and gone. Try again soon.`
- A bot's order isn't announced, and bots are never listed after "Waiting for". A bot can score and win.
- An easy bot picks each of its seven orders with equal chance. Over 10,000 storms against opponents who order at random, a sharp bot scores in at least 52% with three districts and 37% with five.
- When 100 towns with four sharp bots each start at once, no reply or deadline in any town is more than a second late.

### Leaving and coming back
- When Bob leaves a game, the others get `bob has left, and a bot takes over Birch.` and the roll call. Briefings, reports, standings and winners say `bob*` while it stands in. A stand-in isn't in the roll call and uses no arrival, and someone who is connected but quiet gets none.
- Each time that someone leaves with no order for the coming storm, their stand-in gives one at once. So a storm that was waiting only for them breaks, with that order.
- A key is eight random small letters or digits, and capitals make no difference. Whoever joins between games gets a new one, and any that they typed is ignored. It lasts through returns and later games, and is shown again only by `look` between games, after the roll call.
- When Bob comes back, everyone gets `bob is back.` and the roll call, and he then gets what `look` shows, with any order of his marked. He displaces no bot.
- While `bob*` stands in, `join bob` with no key or any wrong word for one gets `To come back, give your key: join NAME TOWN KEY`, even if there's no arrival left. While Bob still counts as connected, his key gets `Your old connection is still open. Try again soon.` Any other `join` is told that the town is in the middle of a game.

### Talk
- A message goes out as one to five lines, with nothing between them. Each begins `<name> `, and has at most 64 bytes after that. Runs of ASCII spaces become one, each line takes as many whole words as fit, and the space at a break is dropped.
- A word of over 64 bytes begins a new line, and is cut between characters, as late as fits. More words may follow its last piece. A character is a Unicode code point, so a cut may part a letter from a combining accent.
- A player may say five lines at once and then one every 2 seconds. Someone who joins or comes back after a person has left takes over what remains of that allowance. Bots neither use nor renew one.
- A message is refused if it has control characters, or else if it needs more than five lines, or else if the allowance doesn't cover all its lines. It then reaches nobody, and uses none of the allowance.

### Connections
- A line may have 400 bytes. A longer one is skipped, while news keeps arriving, or ends the connection of someone who hasn't joined.
- A connection ends after 10 minutes of silence before joining, or 2 hours after. It also ends if its player stops reading, about 21 seconds after their system has no room for more.
