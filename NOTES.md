# Notes

## Open questions about the spec
None.

## What must always hold
1. Only ground that's connected to a working vein heals, and digging a vein out never stops it feeding its walls.
2. Openings close from their edges, and fastest near a vein.
3. Every open cell that I can see shows how many turns it has left, and that number never lies, with any gear.
4. A scar is for ever: I can't dig it with any gear, and it's exactly where it was when I come back, even after I quit.
5. Digging, propping and pinching never make a tunnel close sooner.
6. Amber is never made up or mislaid: it's in the ground, in my sack, in the mountain's haul, or lost with a sack. Spending never lowers the haul.
7. I'm only ever caught in a cell whose count has run out.
8. However a trip ends, a night follows, after which nothing more can heal. An iron clamp holds for exactly one night, and no other clamp holds for any.
9. A clamp dries the branches beyond it, and no others.
10. A window that has lost its folder never saves over another game.
11. My purse is exactly what I've brought home this season less what I've paid, and is never below 0.
12. I never have gear beyond the free kit that I haven't paid for.
13. A turn is taken back whole or not at all. Apart from what the lamp has lit, play then goes on exactly as if I had never taken that turn.
14. Taking back a turn never leaves me with more amber or gear than I had before that turn.
15. A window never saves over anything but what it last read or wrote itself.
16. If quitting exits with 0, the save file holds the game that I was playing.
17. From 46 by 15 up, no message and no key is cut off.

## Other rules
- "The current supply" is the veins that are working now. A count allows for the walls that will close first and pass sap on, so it's the very turn on which the cell will close if the miner only waits.
- If the miner's cell closes, the trip ends and its sack is lost, but the game goes on.
- Going in can't be taken back.
- A turn that ends the trip can't be taken back, even one that gets the miner caught, since the miner is then at camp.
- A turn in which any cell closed can't be taken back, however far off that cell is, and nor can the turn before it. That includes a slip on the very turn that the way out closes.
- A tool that's taken back returns to where it came from, the free kit or the pack.
- An iron clamp leaves the pack when it's set, so it holds even if the miner is caught on that very turn. It slips when the next trip ends, however short that trip is.
- No clamp can be set on a dry vein, so an iron clamp can't be renewed where it stands, or beyond. A second one can be set nearer the heart, and each has its own night.
- A cell that an iron clamp keeps dry is as narrow in the morning as it was left, and keeps its prop.
- In a turn the miner acts and then the mountain heals, so it's safe to leave a cell that shows 1, and not to enter one. A prop on that last turn always saves the miner, and a clamp does if it slows the walls enough.
- A fresh cut closes in 10, 15, 20, 30 or 40 turns, if its best-fed wall is 0, 1, 2, 3 or 4 steps from a working vein. The turn that digs it is the first of those. Only solid, living ground is a wall, so an open cell isn't one, even on a vein.
- Sap seeps from every cell of a working vein, whether it's solid or open. So a fresh cut on one, with living ground beside it, lasts 15 turns at most, unless it's propped or its supply or walls change.
- From there, sap seeps through rock, amber and scar, but not through stone or any other open cell. A clamped cell and the branches beyond it feed nothing.
- A saved trip goes on by these rules, whichever build saved it.
- A prop only wears while its cell has sap. A second prop renews a cell's 12 turns, and doesn't add to them.
- Stepping outside ends the trip, even with an empty sack. A tunnel that no sap reaches stays open, and is free to walk on later trips.
- A mountain is grown with nine ways in and three heartstones. A chip is worth 1, a nugget 3, a lump 6 and a heartstone 15.
- Esc, `?` and `q` close the help. Enter does nothing there, or in the store.
- The help hides the lines under the map, and so do the store and the question about leaving on a screen that's smaller than 80 by 24. The dialog then shows any "Not saved" warning itself.
- On a narrow screen, the store says what each item is for on a row of its own, and leaves that out if there aren't enough rows.
- The lamp lights three steps around the miner, and what it has lit stays on the map. Veins and heartstones always show.
- A count of 100 or more is underlined, and takes the place of its cell's mark, even the miner's @. The miner's cell is always in reverse video.
- "Way out" counts only routes that need no digging. "In reach" is the amber that's at most 20 swings from outside, plus those still in the pack, whether or not the miner could get back. Swings that the purse could buy don't count, so buying some can reopen a finished mountain.
- Leaving for a new mountain discards the old one, with any iron clamp that's on it. The new one's seed is the next number, even in a new season.
- The record is the best haul from a mountain that has been left, in any season. A season that scores 0 still counts as a best season, and gear that's left in the pack scores nothing.
- If a purchase wouldn't all fit, that's the reason given, even if the purse is short too. Nothing can be sold back.
- A save from before there were seasons opens as mountain 1, with an empty pack, and its amber at camp as both purse and haul.
- If a save fails, play goes on under a warning, which takes the place of the message, and each key tries again. If it still fails on quitting, the program says so and exits with 1.
- `q` never asks first, even while "Not saved" shows.
- A save that's damaged when the game starts is reported and left alone, and the program exits with 1.
- Only one copy of the game at a time can use a save folder.
- If the save folder is removed or replaced during play, the game takes over the new one only if that has no saved game, not even a damaged one, and no other copy is using it. It then has the folder to itself. Otherwise it writes nothing, and the save fails with "another game has the folder". Any key finds this out, even `q`.
- While there's no save folder at all, every save fails, even on quitting with no new turn to save. The folder isn't made again, and one that was renamed isn't followed.
- mountain.save may be a link, but only to a file that's already in the save folder. If that file is removed during play, it isn't made again through the link, and every save fails.
- A save file is judged by its bytes alone. An exact copy is as good as the file, and an older save of the very same game counts as a change. Once the window's own bytes are put back, or the file is taken away, the next key saves again.
- A save that fails may still have replaced the file, so the window also counts what it last tried to write as its own.
- A save file that can't be read during play is left alone, and the save fails with that reason.
