# Reviews

## 2027-01-09, of 102cc7d
One small bug, in saving. I found none in the rules of play, or in taking back a turn.

### What I tried
All but the last were done to the built program, on a terminal.
- About 18,000 moves through whole seasons, against a separate model. After each, I compared the map, the counts and the figures, with "Way out" and "In reach". They included 1,179 turns taken back, 67 iron clamps and 157 kills. Nothing differed.
- Keys in bursts, pasted, malformed and behind each dialog. Screens from 0 by 0 to 500 by 200, signals, a closed terminal, pipes, and the largest seed.
- Saves that were empty, cut short, doubled, from earlier builds, reached through links, or removed or replaced during play. Two windows at once, and one save folder inside another.
- Seeds 0 to 1,000,099, with the checks in test/seeds.stet. None had a flaw.

### Bugs
1. **Two windows can play one save through a link, and one wipes out the other's trip.** It needs a link that's made by hand, so few players will meet it.
   - Input: start window A with `--save games/trial --seed 14`, and leave it at camp. Run `ln -s trial/mountain.save games/mountain.save`. Start window B with `--save games`, press Enter and `sapassssssawwdwwwwddww`, and quit. It showed Purse 15 and Ways in 8. Press Enter in A, and quit. Open either folder again.
   - Right answer: B is refused, or one of the windows warns and saves nothing. NOTES.md says that only one copy at a time can use a save folder, and that a scar is for ever, even after quitting.
   - What it did: neither window warned, and both exited with 0. The next run shows Purse 0, Ways in 9 and no scars.

### For the owner to decide
The first three are on `--seed 14`, and the first two are on the way home in the ticket's case 2.
1. **Should `u` take back a slip when some other cell closed on that turn?** This is the open question in NOTES.md, and it comes up more than that suggests, since the tunnel behind a miner who's leaving is often closing. Enter and `sapassssssawwdwwwwd` show Sack 15 and "1 turn to spare". A slip of `s` shows "none on foot", and `u` is refused, though the two cells that closed aren't on the way out. In the model's random play, this refused 338 of the 1,935 slips that cut off the way out, or about one in six.
2. **Should `u` take back a slip that gets the miner caught?** Enter and `sapassssssawwdwwwwddw` stand one step from the sky, with Sack 15 and "9 turns to spare". A slip of `s` loses the sack, and `u` says "There's nothing to take back." The ticket allows that at camp, but it's just the loss to a typo that the ticket complains of.
3. **Should quitting notice that the save has gone?** Bring 15 home, delete mountain.save, and press `q`. The program exits with 0 and writes nothing, so the next run is a new game. If the file is cut short instead, the next run calls it damaged. Quitting does save into an empty folder that has replaced the game's own.
4. **Should a save that's put back during play be kept?** Move mountain.save away, start the game, move the file back and press Enter. The new game replaces the old one, with no warning. Putting back a whole folder is protected, but putting back just the file isn't.

## 2027-01-09, of b8e7be9
I looked where the review above didn't, and found no new bug. The code hasn't changed since then, and its bug with two windows is still there.

### What I tried
All but the last were done to the built program, on a terminal.
- Six seasons of skilled play rather than random, planned by a search: 114 trips and 3,816 turns, with full packs, counts up to 139 and scores up to 481. I checked the scars and counts after each step underground, and the purse, haul, record, verdict and best season against a ledger. I pressed `u` after every third turn, and reopened the game after every trip.
- About 60 ways of naming or linking to the save: odd and non-UTF-8 names, `..`, a linked home or data folder, and settings that are empty, relative or missing. Each either kept the game or said that it couldn't.
- Buying, going in and leaving the mountain while the night is still being shown. Each ended on the same screen as waiting first.
- A write that really fails, followed by `q`, Ctrl-C, SIGTERM or SIGHUP. Each reported it, and left the last good save whole. Sixty kills in the middle of play left no stray file.
- Ctrl-Z, then `bg`, `fg`, a resize, a second copy or a kill. Other terminals' key codes and replies, seven settings for the terminal, and 4,000 keys in one sitting, at about 7 ms each.
- What the help, the store and the messages say on small screens.
- 200,000 seeds from across the whole range, each also as mountain 5, and a fifth of them as mountains 2 to 4. No amber started out of reach, and no two ways in touched or shared an arrow.

### For the owner to decide
All are on `--seed 14`.
1. **More on `u` and a cell that closes**, which is question 1 above. In the skilled play, `u` was refused after 290 of 1,317 ordinary turns, or more than one in five.
2. **Should `q` ask first while the game isn't saved?** Rename the save folder during play, press Enter and `sapassssssawwdwwwwddww`, and then `q`. "Not saved" does show, but that one key ends the program, with exit code 1, and the renamed folder opens with Purse 0 and no scars. NOTES.md allows this.
3. **Should a stray Enter cost a way in?** Enter closes the help, and also goes in. So `?`, Enter, Enter digs the first cell, `u` is refused, and `w` leaves Ways in 8. The ticket says that going in can't be taken back, but this too is a lasting loss to a typo.
4. **Should a small screen still say everything?** README.md promises only the figures at 46 columns. At 46 by 24, the trip's key line stops before `u`, `g`, `?` and `q`, and the help never mentions `g`, which a miner who's stuck in a dry tunnel needs. The verdict and the amber that a caught miner lost are cut off too. At 46 by 15, `b` and then `1` with an empty purse changes nothing on the screen, since the reason shows only after Page Down.
5. **Should a link that leaves the save folder get a plainer refusal?** With `--save g`, move the save to g/slot, and run `ln -s ../g/slot g/mountain.save`. The game won't start, though that file is in the folder, as NOTES.md asks. For this link, or any that leads outside, it tells the player to edit package.stet or "use Path.any_links". Nothing is lost.
