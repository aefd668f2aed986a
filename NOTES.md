# Notes

## Open questions about the spec
- **Should a vein that's been dug out still feed the walls around it?** It doesn't. It carries sap on to
  its branches, but none seeps from it until its cell has closed again. So a tunnel along a working vein
  closes from its ends, and can outlast one four steps from any vein, though the spec says "fastest near
  the sap veins". On mountain 14, Enter and then `sssssssasssss` leaves a cell on a working vein with 51
  turns. If it did feed its walls, such a cell would last about 15 turns, and a trip to the heart would
  depend much more on clamps.
- **What is "the current supply"?** It's taken to mean the veins that are working now. A countdown
  allows for the walls that will close first and pass sap on, so it's the very turn on which the cell
  will close if the miner only waits.
- **What happens to a miner whose cell closes?** The spec doesn't say. The trip ends and its amber is
  lost, but the game goes on, since the mountain is meant to outlast a trip.
- **How long does a pinch last?** Until the trip ends. One that wore off sooner would make a countdown
  jump down without warning.

## What must always hold
1. Only ground that's connected to a working vein heals.
2. Openings close from their edges, and fastest near a vein.
3. Every open cell that I can see shows how many turns it has left, and that number never lies.
4. A scar is for ever: I can't dig it, and it's exactly where it was when I come back, even after I quit.
5. Digging, propping and pinching never make a tunnel close sooner.
6. Amber is never made up or mislaid: it's in the ground, in my sack, at camp, or lost with a sack.
7. I'm only ever caught in a cell whose count has run out.
8. However a trip ends, the clamps slip and all that can heal does.
9. A clamp dries the branches beyond it, and no others.

## Other rules
- In a turn the miner acts and then the mountain heals, so it's safe to leave a cell that shows 1, and not to enter one. A prop on that last turn always saves the miner, and a clamp does if it slows the walls enough.
- A fresh cut closes in 10, 15, 20, 30 or 40 turns, if its best-fed wall is 0, 1, 2, 3 or 4 steps from a working vein in solid ground. The turn that digs it is the first of those.
- Sap seeps through rock, amber and scar, but not through stone or open tunnel. Digging through a vein doesn't cut it.
- A prop only wears while its cell has sap. A second prop renews a cell's 12 turns, and doesn't add to them.
- Stepping outside ends the trip, even with an empty sack. A tunnel that no sap reaches stays open, and is free to walk on later trips.
- A mountain starts with nine ways in and three heartstones. A chip is worth 1, a nugget 3, a lump 6 and a heartstone 15.
- The lamp lights three steps around the miner, and what it has lit stays on the map. Veins and heartstones always show.
- A count of 100 or more is underlined, and takes the place of its cell's mark, even the miner's @. The miner's cell is always in reverse video.
- "Way out" counts only routes that need no digging. "In reach" is the amber that's at most 20 swings from outside, whether or not the miner could get back.
- Leaving for a new mountain discards the old one, and keeps only the record haul. The new one's seed is the next number.
- If a save fails, play goes on under a warning and each key tries again. If it still fails on quitting, the program says so and exits with 1.
- A save that's damaged is reported and left alone, and the program exits with 1.
- Only one copy of the game at a time can use a save folder.
