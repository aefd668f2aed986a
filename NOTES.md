# Notes

## Open questions about the spec
- **What is "the current supply"?** It's taken to mean the veins that are working now. A countdown
  allows for the walls that will close first and pass sap on, so it's the very turn on which the cell
  will close if the miner only waits.
- **What happens to a miner whose cell closes?** The spec doesn't say. The trip ends and its amber is
  lost, but the game goes on, since the mountain is meant to outlast a trip.
- **How long does a pinch last?** Until the trip ends. One that wore off sooner would make a countdown
  jump down without warning.

## What must always hold
1. Only ground that's connected to a working vein heals.
2. Openings close from their edges, and fastest near a vein.
3. Every open cell that I can see shows how many turns it has left, and that number never lies.
4. A scar is for ever: I can't dig it, and it's exactly where it was when I come back, even after I quit.
5. Digging, propping and pinching never make a tunnel close sooner.
6. Amber is never made up or mislaid: it's in the ground, in my sack, at camp, or lost with a sack.
