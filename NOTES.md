# Notes

## Rules that must always hold
1. All the rain is accounted for in whole units: in the pipes, on the streets or in the river.
2. No pipe carries more than its capacity, and nothing gets through a closed gate.
3. A cover lifts only when the water backed up beneath it exceeds its weight.
4. Water backs up only behind full pipes, and reaches a lighter cover before it lifts a heavier one.
5. Nobody sees my forecast or my order until the storm has broken.
6. The driest district scores, and no wetter one does.
7. Nobody can hold a storm past its deadline by going quiet, leaving or anything else that they do.
8. Whatever the others keep doing, I'm sent only a few lines a second that I didn't ask for.
9. Every line that another player wrote begins with their name, and fits on one row of an 80-column terminal.
10. After any storm breaks, my town forecasts no other for 10 seconds.
11. A bot knows no more than a person in its district would. The others' rain and orders for the coming storm never affect its choice.
12. Nobody sees a bot's forecast or order until the storm has broken. A stand-in's district is still its leaver's, so that forecast is theirs to see.
13. A bot never holds up a storm, and nobody who tries to join is told that a town with a bot is full.
14. Nobody can take a district from a person who is still connected, or from a bot that was added.
15. Coming back changes nobody's points or flooding.
16. Only someone with my key can take my district, or see its forecast or order before the storm breaks.
17. The server shows my key to nobody else.
18. Leaving and coming back never move a deadline.

## Other rules
- The districts form a ring, and each has a hill street and a quay street. A hill drains to the quays of the next two districts, and each quay has an outfall to the river.
- A game is five storms. A player gives one order for each, about their own district only.
- If several districts tie for driest, each of them scores a point.
- Districts are given out in the roll's order, which is the order that people joined and bots were added: Alder, Birch, Cedar, Daisy and Elder.
- Each storm deals covers of 1 to 4, mains of 2 to 5 and outfalls of 4 to 6. A district gets 16 to 18 units of rain, of which 7 to 15 fall on its hill. No order lasts beyond its storm.
- Clearing makes a main 8 or an outfall 10, and weighing adds 2 to a cover. A closed gate beats a cleared main.
- A cover holds as many units as it weighs, and they count as being in the pipes.
- A hill's odd unit goes down its west main. Water backs up only to a strictly lighter cover, and between equal ones it takes the fuller main. What a main carried is counted after what backed up it.
- An order can be changed until the storm breaks. The others hear that you've given one, but not that you've changed it. All rain and orders are shown afterward.
- A storm breaks when the district of every person who is still connected has an order, or at its deadline. Deadlines are checked four times a second, and a late order still counts until the next check. A district with no order does nothing.
- There's a pause of 10 seconds between storms, in which orders are refused.
- The most points win, and then the least flooding in all. Districts that are equal in both share the win.
- Nobody can join a game that has begun, except to come back in place of a stand-in.
- When a person leaves a game, a sharp bot stands in until it ends or they come back. The others get `bob has left, and a bot takes over Birch.` and the roll call. Someone who is connected but quiet gets no stand-in.
- The leaver's order for the coming storm stands. If there's none, the stand-in gives one before the leaving can break the storm.
- A stand-in's district keeps its points and flooding, and that game's briefings, reports, standings and winners call its player `bob*` while it stands in. A stand-in isn't in the roll call, and uses no arrival.
- Whoever joins between games gets a new key, in the line `To come back if you drop, type: join bob main KEY` after the "has joined" line. A key that they typed is ignored. `look` between games shows that line again, after the roll call.
- A key is eight random small letters or digits, and capitals make no difference. It lasts through any returns and later games, until its owner joins anew.
- While `bob*` stands in, `join bob TOWN KEY` takes that district back, with its points and flooding, under the name `bob`. Everyone gets `bob is back.` and the roll call, and Bob then gets what `look` shows. It makes no difference whether he dropped or quit, or how often.
- With no key or a wrong one, that `join` gets `To come back, give your key: join NAME TOWN KEY`, even if there's no arrival left. Any word counts as a key, and tries aren't limited.
- In a game where Bob still counts as connected, his key gets `Your old connection is still open. Try again soon.`, and anything else gets the usual refusal. Neither that nor a wrong key changes anything, uses an arrival or reaches anyone else.
- Someone who comes back goes at the end of the roll, displaces no bot, uses an arrival, and is a newcomer for talk. With no arrival left, they get the usual refusal and nothing changes.
- Someone who comes back between a storm's forecast and its breaking gets their full briefing. An order that they gave for that storm stands, and is marked. A stand-in's is withdrawn unseen, and they're then like anyone who has yet to order. If they leave again with none, a stand-in gives one.
- After a game, the people and the bots that they added stay in their town, and can start another 10 seconds after its last storm broke. Joining, leaving, talking and orders neither lengthen nor shorten that pause, and nothing is announced when it ends.
- In that pause, the roll call says ``In N seconds, type `start` to play.`` in place of ``Type `start` to play.``, with N rounded up. `start` gives just its sender the roll call, and isn't remembered.
- A town goes when its last person does, with its bots and any game, even in a pause. A new town's first game needs no wait.
- A person's or a town's name is 1 to 12 ASCII letters or digits, and capitals make no difference.
- Between games, a town is open to anyone who knows its name. It has no host or password, so any of them can take a place or a free name, add or remove its bots, use up its arrivals or start its game.
- A town admits ten arrivals at once, whether people or bots, and then one every 2 seconds. A refused `join` or `add bot` doesn't count.
- Between games, the pause included, `add bot` puts a sharp bot at the end of the roll, `add bot easy` an easy one, and `remove bot` removes the newest. It's named `bot-N` or `easybot-N`, where N is its place among the town's bots. Everyone gets the usual "has joined" or "has left" line.
- Those are refused with the first that applies of `Wait until this game ends.`, then `The town is full.` or `There's no bot to remove.`, and then, for adding, `Too many have just come and gone. Try again soon.` A refusal goes only to its sender, and changes nothing.
- Bots count toward the three and the five. A person who joins a full town between games displaces its newest bot, which leaves first. A refused `join` displaces none.
- Wherever the roll call says `A game needs N more.`, it goes on ``Wait, or type `add bot`.``
- A bot gives one of its district's seven orders as soon as each storm is forecast. That isn't announced, and bots are never listed after "Waiting for". Reports show its rain and order, and it can score and win.
- An easy bot picks each order with equal chance. Over 10,000 storms against opponents who order at random, a sharp bot scores in at least 52% with three districts and 37% with five.
- When 100 towns with four sharp bots each start at once, no reply or deadline in any town is more than a second late.
- Bots never talk, and neither use nor renew anyone's allowance for talk.
- A message goes out as one to five lines, with nothing between them. Each begins `<name> `, and has at most 64 bytes after that. Runs of ASCII spaces become one, each line takes as many whole words as fit, and the space at a break is dropped.
- A word of over 64 bytes begins a new line, and is cut between characters, as late as fits. More words may follow its last piece. A character is a Unicode code point, so a cut may part a letter from a combining accent.
- A player may say five lines at once and then one every 2 seconds. Someone who joins after another has left takes over what remains of that allowance.
- A message is refused if it has control characters, or else if it needs more than five lines, or else if the allowance doesn't cover all its lines. It then reaches nobody, and uses none of the allowance.
- A line may have 400 bytes. A longer one is skipped, while news keeps arriving, or ends the connection of someone who hasn't joined.
- A connection ends after 10 minutes of silence before joining, or 2 hours after. It also ends if its player stops reading, about 21 seconds after their system has no room for more.
- A link that passes nothing either way counts as leaving within 45 seconds, in a game or not. An outage of 10 seconds or less drops nobody, and loses none of their news.
