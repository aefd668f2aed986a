# Reviews

## 2027-01-09, of 102cc7d
One small bug, in saving. I found none in the rules of play, or in taking back a turn.

### What I tried
All but the last were done to the built program, on a terminal.
- About 18,000 moves through whole seasons, against a separate model. After each, I compared the map, the counts and the figures, with "Way out" and "In reach". They included 1,179 turns taken back, 67 iron clamps and 157 kills. Nothing differed.
- Keys in bursts, pasted, malformed and behind each dialog. Screens from 0 by 0 to 500 by 200, signals, a closed terminal, pipes, and the largest seed.
- Saves that were empty, cut short, doubled, from earlier builds, reached through links, or removed or replaced during play. Two windows at once, and one save folder inside another.
- Seeds 0 to 1,000,099, with the checks in test/seeds.stet. None had a flaw.

### Bugs
1. **Two windows can play one save through a link, and one wipes out the other's trip.** It needs a link that's made by hand, so few players will meet it.
   - Input: start window A with `--save games/trial --seed 14`, and leave it at camp. Run `ln -s trial/mountain.save games/mountain.save`. Start window B with `--save games`, press Enter and `sapassssssawwdwwwwddww`, and quit. It showed Purse 15 and Ways in 8. Press Enter in A, and quit. Open either folder again.
   - Right answer: B is refused, or one of the windows warns and saves nothing. NOTES.md says that only one copy at a time can use a save folder, and that a scar is for ever, even after quitting.
   - What it did: neither window warned, and both exited with 0. The next run shows Purse 0, Ways in 9 and no scars.

### For the owner to decide
The first three are on `--seed 14`, and the first two are on the way home in the ticket's case 2.
1. **Should `u` take back a slip when some other cell closed on that turn?** This is the open question in NOTES.md, and it comes up more than that suggests, since the tunnel behind a miner who's leaving is often closing. Enter and `sapassssssawwdwwwwd` show Sack 15 and "1 turn to spare". A slip of `s` shows "none on foot", and `u` is refused, though the two cells that closed aren't on the way out. In the model's random play, this refused 338 of the 1,935 slips that cut off the way out, or about one in six.
2. **Should `u` take back a slip that gets the miner caught?** Enter and `sapassssssawwdwwwwddw` stand one step from the sky, with Sack 15 and "9 turns to spare". A slip of `s` loses the sack, and `u` says "There's nothing to take back." The ticket allows that at camp, but it's just the loss to a typo that the ticket complains of.
3. **Should quitting notice that the save has gone?** Bring 15 home, delete mountain.save, and press `q`. The program exits with 0 and writes nothing, so the next run is a new game. If the file is cut short instead, the next run calls it damaged. Quitting does save into an empty folder that has replaced the game's own.
4. **Should a save that's put back during play be kept?** Move mountain.save away, start the game, move the file back and press Enter. The new game replaces the old one, with no warning. Putting back a whole folder is protected, but putting back just the file isn't.
