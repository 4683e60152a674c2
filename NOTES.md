# Notes

## Open questions about the spec
- **What shape is the network?** The spec says only that it branches. Each district has a hill street and a quay street. A hill drains to the quays of two other districts, and each quay has an outfall to the river. So every seat is like every other, and your rain is someone else's trouble.
- **May a player work anywhere in the town?** I took "look after a district" to mean no. A player gives one order for each storm, about their own district.
- **How long is a game?** The spec describes one cloudburst. A game here is five, because one turns too much on luck.
- **What if districts are equally dry?** Each of them scores.

## Rules that must always hold
1. All the rain is accounted for in whole units: in the pipes, on the streets or in the river.
2. No pipe carries more than its capacity, and nothing gets through a closed gate.
3. A cover lifts only when the water backed up beneath it exceeds its weight.
4. Water backs up only behind full pipes, and reaches a lighter cover before it lifts a heavier one.
5. Nobody sees my forecast or my order until the storm has broken.
6. The driest district scores, and no wetter one does.
7. Nobody can hold up my game by going quiet or leaving.
