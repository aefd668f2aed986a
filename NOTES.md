# Notes

## Open questions about the spec
None.

## What must always hold
1. Only ground that's connected to a working vein heals, and digging a vein out never stops it feeding its walls.
2. Openings close from their edges, and fastest near a vein.
3. Every open cell that I can see shows how many turns it has left, and that number never lies, with any gear. I'm only ever caught in a cell whose count has run out.
4. A scar is for ever: I can't dig it with any gear, and it's exactly where it was when I come back, even after I quit.
5. Digging, propping and clamping never make a tunnel close sooner.
6. A clamp dries the branches beyond it, and no others.
7. However a trip ends, a night follows, after which nothing more can heal. An iron clamp holds for exactly one night, and no other clamp holds for any.
8. Amber is never made up or mislaid: it's in the ground, in my sack, in the mountain's haul, or lost with a sack. Spending never lowers the haul.
9. My purse is exactly what I've brought home this season less what I've paid, and is never below 0. I never have gear beyond the free kit that I haven't paid for.
10. A turn is taken back whole or not at all. Apart from what the lamp has lit, play then goes on exactly as if I had never taken that turn, so I never have more amber or gear than I had before it.
11. A window never saves over anything but what it last read or wrote itself, even if it has lost its folder.
12. If quitting exits with 0, the save file holds the game that I was playing.
13. From 46 by 15 up, no message and no key is cut off.

## Other rules
These are the ones that neither SPEC.md nor README.md gives.

### Healing
- "The current supply" is the veins that are working now. A count allows for the walls that will close first and pass sap on.
- Sap seeps from every cell of a working vein, whether it's solid or open. It goes on through rock, amber and scar, but not through stone or any other open cell.
- A fresh cut closes in 10, 15, 20, 30 or 40 turns, if its best-fed wall is 0, 1, 2, 3 or 4 steps from a working vein. The turn that digs it is the first of those. Only solid, living ground is a wall, so an open cell isn't one, even on a vein.
- A tunnel that no sap reaches is as narrow in the morning as it was left, keeps its props, and is free to walk on later trips.

### Trips and tools
- Stepping outside ends the trip, even with an empty sack.
- A prop only wears while its cell has sap. A second prop renews a cell's 12 turns, and doesn't add to them.
- No clamp can be set on a dry vein, so an iron clamp can't be renewed where it stands, or beyond. A second one can be set nearer the heart, and each has its own night.
- If a purchase wouldn't all fit, that's the reason given, even if the purse is short too. Nothing can be sold back.

### Mountains and seasons
- A mountain is grown with three heartstones. A chip is worth 1, a nugget 3, a lump 6 and a heartstone 15.
- Leaving for a new mountain discards the old one, with any iron clamp that's on it. The new one's seed is the next number, even in a new season.
- The record is the best haul from a mountain that has been left, in any season. A season that scores 0 still counts as a best season.

### The screen
- The lamp lights three steps around the miner, and what it has lit stays on the map. Veins and heartstones always show.
- A count of 100 or more is underlined, and takes the place of its cell's mark, even the miner's @. The miner's cell is always in reverse video.
- "Way out" counts only routes that need no digging. "In reach" is the amber that's at most 20 swings from outside, plus those still in the pack, whether or not the miner could get back. Swings that the purse could buy don't count, so buying some can reopen a finished mountain.
- Esc, `?` and `q` close the help. Enter does nothing there, or in the store.
- The help hides the lines under the map, and so do the store and the question about leaving on a screen that's smaller than 80 by 24. The dialog then shows any "Not saved" warning itself.
- On a narrow screen, the store says what each item is for on a row of its own, and leaves that out if there aren't enough rows.

### Saving
- If a save fails for any reason, play goes on under a warning, which takes the place of the message, and each key tries again. `q` never asks first. If the save still fails then, the program says so and exits with 1.
- If the save file is damaged when the game starts, the program says so and exits with 1. If it can't be read during play, it's left alone, and the save fails with that reason.
- A save file is judged by its bytes alone. An exact copy is as good as the file, and an older save of the very same game counts as a change. Once the window's own bytes are put back, the next key saves again. A save that fails may still have replaced the file, so the window also counts what it last tried to write as its own.
- Only one copy of the game at a time can use a save folder. If the folder is removed or replaced during play, the game takes over the new one only if that has no saved game, not even a damaged one, and no other copy is using it. Otherwise it writes nothing, and the save fails with "another game has the folder". Any key finds this out, even `q`.
- While there's no save folder at all, every save fails, even on quitting with no new turn to save. The folder isn't made again, and one that was renamed isn't followed.
- mountain.save may be a link, but only to a file that's already in the save folder. If that file is removed during play, it isn't made again through the link, and every save fails.
