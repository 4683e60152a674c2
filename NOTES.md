# Notes

## Open questions about the spec
None.

## Rules that must always hold
1. All the rain is accounted for in whole units: in the pipes, on the streets or in the river.
2. No pipe carries more than its capacity, and nothing gets through a closed gate.
3. A cover lifts only when the water backed up beneath it exceeds its weight.
4. Water backs up only behind full pipes, and reaches a lighter cover before it lifts a heavier one.
5. Nobody sees my forecast or my order until the storm has broken.
6. The driest district scores, and no wetter one does.
7. Nobody can hold a storm past its deadline by going quiet, leaving or anything else that they do.
8. Whatever the others keep doing, I'm sent only a few lines a second that I didn't ask for.
9. Every line that another player wrote begins with their name, and fits on one row of an 80-column terminal.
10. After any storm breaks, my town forecasts no other for 10 seconds.

## Other rules
- The districts form a ring, and each has a hill street and a quay street. A hill drains to the quays of the next two districts, and each quay has an outfall to the river.
- A game is five storms. A player gives one order for each, about their own district only.
- If several districts tie for driest, each of them scores a point.
- Districts are given out in the order that players joined: Alder, Birch, Cedar, Daisy and Elder.
- Each storm deals covers of 1 to 4, mains of 2 to 5 and outfalls of 4 to 6. A district gets 16 to 18 units of rain, of which 7 to 15 fall on its hill. No order lasts beyond its storm.
- Clearing makes a main 8 or an outfall 10, and weighing adds 2 to a cover. A closed gate beats a cleared main.
- A cover holds as many units as it weighs, and they count as being in the pipes.
- A hill's odd unit goes down its west main. Water backs up only to a strictly lighter cover, and between equal ones it takes the fuller main. What a main carried is counted after what backed up it.
- An order can be changed until the storm breaks. The others hear that you've given one, but not that you've changed it. All rain and orders are shown afterward.
- A storm breaks when everyone who is still connected has given an order, or at its deadline. Deadlines are checked four times a second, and a late order still counts until the next check. A district with no order does nothing.
- There's a pause of 10 seconds between storms, in which orders are refused.
- The most points win, and then the least flooding in all. Districts that are equal in both share the win.
- Nobody can join or rejoin a game that has begun. The district of a player who leaves keeps its order for that storm, and can still score and win.
- After a game, the players stay in their town, and can start another 10 seconds after its last storm broke. Joining, leaving, talking and orders neither lengthen nor shorten that pause, and nothing is announced when it ends.
- In that pause, the roll call says ``In N seconds, type `start` to play.`` in place of ``Type `start` to play.``, with N rounded up. `start` gives just its sender the roll call, and isn't remembered.
- A town goes when its last player does, even in a pause. A new town's first game needs no wait.
- A player's or a town's name is 1 to 12 ASCII letters or digits, and capitals make no difference.
- A town is open to anyone who knows its name. It has no host or password, so any of them can take a place, use up its arrivals or start its game.
- A town admits ten players at once, and then one every 2 seconds. A refused `join` doesn't count.
- A message goes out as one to five lines, with nothing between them. Each begins `<name> `, and has at most 64 bytes after that. Runs of ASCII spaces become one, each line takes as many whole words as fit, and the space at a break is dropped.
- A word of over 64 bytes begins a new line, and is cut between characters, as late as fits. More words may follow its last piece. A character is a Unicode code point, so a cut may part a letter from a combining accent.
- A player may say five lines at once and then one every 2 seconds. Someone who joins after another has left takes over what remains of that allowance.
- A message is refused if it has control characters, or else if it needs more than five lines, or else if the allowance doesn't cover all its lines. It then reaches nobody, and uses none of the allowance.
- A line may have 400 bytes. A longer one is skipped, while news keeps arriving, or ends the connection of someone who hasn't joined.
- A connection ends after 10 minutes of silence before joining, or 2 hours after. It also ends if its player stops reading.
