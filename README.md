# The Mountain That Heals

This is a game for the terminal, in which you dig for amber inside a living mountain. Your tunnels knit shut behind you, and leave scars that can never be dug again, so every trip leaves fewer ways in for the next. A season is five mountains, and your score is the amber that you've brought home and haven't spent on gear.

## A first trip
Build the game, and start a trial on the mountain that grows from seed 14.

    stet build
    tmp/main --save tmp/trial --seed 14

You're the @, at camp on top of the mountain. Type these keys, one row after another.

| Type | What happens |
|-|-|
| Enter | You dig into the mountain. The number in your cell is how many turns it has left before it closes. |
| `sap` | You dig down and to the left, and prop the tunnel so that it lasts longer. |
| `as` | You dig on, and the screen says "You pry out a nugget of amber, worth 3." |
| `sssssa` | You dig deeper, until your sack holds 12. The way out now has only 1 turn to spare. |
| `ww` | You dig upward, and your sack holds 15. |
| `dwwwwddww` | You climb back along your tunnel, and the screen says "You're out, with 15 in amber!" |

Watch the tunnel turn to scar overnight, and then press `q` to quit. The same command carries on from there, since a seed is used only if there's no saved game. To start the trial again, remove the folder tmp/trial.

For a game of your own, run `tmp/main` with no options. It carries on with your mountain, or grows a new one.

## How to play
Choose a way in, dig to some amber, and walk out into the open air to keep it. The richest amber lies deep, around the heart. A mountain is finished when no more amber is in reach.

Red veins carry sap from the heart, and tunnels heal soonest near them. Each open cell shows how many turns it has left, or ∞ if no sap reaches it. In each turn you act and then the mountain heals, so it's safe to leave a cell that shows 1, but not to enter one. If your cell closes, you're put back at camp without your sack or your pack. After every trip comes a night, in which everything that can heal does.

| Key | What it does |
|-|-|
| Arrows, `wasd` or `hjkl` | Step or dig. You have 20 free swings a trip. At camp, choose a way in |
| Enter | Go in |
| `p` | Prop your cell and the open ones next to it, for 12 more turns. You have 3 free props a trip |
| `c` | Clamp the vein that you're standing on, which dries all its branches beyond you until the trip ends. You have 2 free clamps a trip |
| `i` | Set an iron clamp, if you've bought one. It also holds through the night, until your next trip ends |
| `.` | Wait a turn |
| `u` | Underground, take back your last turn, unless it left a scar |
| `g` | Give up the trip, its sack and your pack |
| `b` | At camp, open the store. Esc closes it |
| `n` | At camp, leave for the next mountain, or on the fifth, end the season |
| `?`, `q` | Help with a legend, and quit |

Coming back by your own tunnel saves a way in. A vein goes on feeding its walls once you've dug it out, so to keep your tunnel open, follow a vein inward and clamp it behind you.

### Taking back a turn
`u` puts everything back as it was before your last step, swing, prop, clamp or wait, except that what the lamp has lit stays lit. It's free, and is saved at once. It goes back one turn only, and you can use it again after any new turn. There's nothing to take back at camp, even if you've just been caught, or just after going in, taking a turn back or reopening the game. A scar is for ever, so a turn in which a cell closed, anywhere in the mountain, can't be taken back.

### The season
The five mountains start with 9, 7, 5, 4 and 3 ways in. Amber that you bring home goes into your purse, and counts toward that mountain's haul. The verdict and the record go by the haul, which spending never lowers. Your purse and pack come with you to the next mountain. When you end the season, your purse is your score, and the best score is kept. The next season starts with an empty purse and pack.

### The store
At camp, `b` opens the store, where your purse buys gear for your pack.

| Key | Item | Price | The pack holds |
|-|-|-|-|
| `1` | 5 swings | 2 | 15 swings |
| `2` | a prop | 1 | 3 |
| `3` | a clamp | 3 | 2 |
| `4` | an iron clamp | 6 | 1 |

Each trip starts with the free kit plus your pack, and the free kit is used first. Walking out keeps what's left of the pack. Being caught or giving up loses all of it, but never your purse.

An iron clamp, which shows as Ø, holds through the night after its trip, however that trip ends, and even if its own cell turns to scar. So the tunnels that it keeps dry are still open in the morning, and their way in is saved. It slips when your next trip ends, before that night.

## Your terminal
The game fits a UTF-8 terminal of 80 by 24, and the smallest that it needs is 46 by 15. From there up, every figure, message and key shows whole. On a small screen the map follows you, and the arrows, Page Up and Page Down scroll the help.

## Your saved game
The game is saved after every turn and every purchase, so you can quit at any time. Unless you name a folder with `--save`, it's kept in the folder mountain-that-heals, under `$XDG_DATA_HOME`, or else `$LOCALAPPDATA`, or else `~/.local/share`.

Every key checks the save file, even `q`. If it's missing from its folder, your game is saved again. If it holds anything but what this window last read or wrote, it's left alone, and you play on under "Not saved: the save file has changed". Quitting then exits with 1, and your unsaved turns are lost. To keep them instead, move that file away first. There's one limit: a save takes a last look at the file just before it replaces it, so a file that you or another program swap in at that very instant is saved over. Two windows of the game take turns, so they don't do that to each other.

A saved game is checked as it's read, and one that can't be read is left alone. A save from an earlier build still opens, and its trip goes on by today's rules. One that has no checksum gains one on your next turn. One from before there were seasons opens as mountain 1, with an empty pack, and its amber as both your purse and your haul. Builds from before there were seasons can't read today's saves, and report them as damaged.

## What's proved
The compiler proves these rules for every game, when you run `stet prove`. They cover what each action does, but not the keys and the screen.

- **Healing.** A cell heals if, and only if, it's open and has a solid wall that's connected to a working vein, through at most four steps of living ground. The nearer the vein, the faster the cell heals. A propped cell stays open for as long as its prop lasts.
- **Veins.** A vein has no gaps, and works if no clamp is between it and the heart. A clamp dries the vein in its cell and the branches beyond it, and no others.
- **Dug-out veins.** Digging out a cell of a working vein leaves all other ground just as well fed. If you wait, that cell closes within 15 turns, provided that it has living ground beside it and no prop.
- **Counts.** An open cell's count is exactly the turn on which it closes if you wait, and a cell whose count is ∞ never closes while you wait. During a trip, the counts are worked out from the game as it stands.
- **Turns.** While a trip goes on, each action does its one job, uses up just the tool that it needs, from the free kit before the pack, and is followed by one turn of healing. None makes a cell close sooner than waiting would have, so no count drops by more than one in a turn.
- **Refusals.** You can always wait or give up, and step into open tunnel or out into the sky. You can dig rock and amber, prop, and clamp a working vein for as long as your tools last, and at camp you can take any way in. Any other step, swing, prop or clamp is refused, and changes nothing.
- **Taking back.** You can take back your last turn if, and only if, it began and ended underground, left no scar, and you haven't since taken it back or reopened the game. The game is then exactly as it was before that turn, except that what's lit stays lit, so you never gain amber or gear. Otherwise only the message changes. You can still take a turn back after a refused action.
- **Being caught.** A trip ends only when you walk out, give up or are caught. You're caught only by entering or staying in a cell whose count is 1, and then always, unless you prop or clamp. A prop always saves you, and a clamp does if, and only if, it slows your walls enough. You're never inside solid ground.
- **The night.** However a trip ends, every clamp slips except an iron one from that trip, which slips when the next trip ends. The mountain then heals, as it does by day, until nothing more can. No clamp comes off at any other time, unless you take back the turn that set it. Working out the night or the counts never loops for ever.
- **Scars.** No action removes a scar, and nothing in the interface does, except leaving for a new mountain.
- **Amber.** The amber in the ground, in your sack, in the haul and in lost sacks always adds up to the same total, for as long as you stay on one mountain. Only walking out adds to the haul, and only being caught or giving up loses a sack.
- **The purse.** It's exactly what you've brought home this season less what you've paid, and is never below 0. A purchase succeeds if, and only if, you're at camp, it all fits and you can pay. It then takes the price above, adds that one item, and changes nothing else. A refused one changes nothing at all.
- **The pack.** Only buying adds to it, though taking back a turn returns the tool that the turn used. It's never worth more than you've paid this season. Walking out keeps what's left of it, and being caught or giving up empties it.
- **The season.** When you leave a mountain, its haul becomes the record if it's higher. Your purse and pack come along, except from the fifth. There the purse becomes the best season if it's higher, and both are emptied.
- **Saving.** What a save is given to write can be read back as exactly the game that's being saved. If a saved game is found, play carries on from it. Quitting succeeds only if a last save of the game that you were playing does, and a save succeeds only if it has written that game or has just read it from the file.
- **Other games.** Nothing is saved until a folder has been locked and any game in it has been read. Each save first checks that the folder is the locked one, or else locks the new one and finds no game in it. It then reads the file, and goes on only if that's missing or holds what the window has on record as its own. No file is removed, and a save replaces just one.

It's also proved that the code for veins never panics, but not that the rest doesn't.

## What's only tested
`stet test --scripts` tries these on examples and on random games, so they may fail in a case that no test has met.

- **The keys.** Each key plays the right action, just once. Leaving a mountain needs a yes.
- **The screen.** It shows the right counts, figures and reasons, and cuts none of them off. No count outgrows its cell's three digits. The lamp, the verdict, and the "Way out" and "In reach" figures are right.
- **The mountains.** Each one grows fit to play, which is tried on 20,000 seeds, and keeps the right ways in for its place in the season.
- **The numbers.** The free kit is the right size, a cut lasts 10 to 40 turns, a prop adds 12, and each kind of amber has its worth.
- **Taking back.** You can still take a turn back after the help or a question, and the extra light makes no difference to later play.
- **Saving.** Every key brings a save, a failure gives exit code 1, and the file is the one that the next run reads. It stays whole under kills, power cuts and a full disk. Its checksum catches damage, and saves from earlier builds open as described above.
- **Other games.** What a window has on record as its own is what it last read or wrote. It keeps its lock, and it tells one folder from another. A save goes to the folder that was checked, and notices a file that arrives during it, within the limit above. The game copes with other copies of itself, and with a file or a folder that's removed or replaced during play.

## Where things are
| In src/ | What it has |
|-|-|
| grid, ground, veins | Positions, what a cell holds, and the tree of veins |
| sap, healing, forecast | Where sap reaches, a turn of healing, and the counts |
| game, lamp, routes | The miner's actions, purse and verdict, what they've seen, and where they can get to |
| season, gear | The ways in that each mountain keeps, and the store's prices and the pack |
| rules, delay | The terms of the claims about a turn, taking one back or a purchase, and the proof that acting never hastens a closing |
| generate | A mountain from a seed |
| app, keys | The state of the interface, and what each key does to it |
| view, map, status | The whole screen, the mountain on it, and the lines above and under that |
| help, store, question, dialog_box | The dialogs, and what they have in common |
| layout, page | The size of the screen, and text that's measured to fit it |
| main, save | The terminal, and the steps of reading and saving a game |
| folder_lock, own_bytes | Which folder a window has locked, and which bytes it may save over |

A module's own tests are in the .tests file of the same name. These are the others.

| Where | What's there |
|-|-|
| src/vein_trips, season_trips, taking_back | Trips on one mountain that are typed key by key, and read off the screen |
| src/play, random_keys | Random play, which compares what the player is told with what happens |
| src/what_fits | What fits on a screen of each size |
| src/reopening, folder_changes, file_changes | The whole program's saves, when it's stopped, or its folder or its file is changed |
| src/helpers/ | What the tests share, to sketch a mountain, type keys, read the screen or run simulated windows |
| src/samples/ | Saves that earlier builds wrote |
| test/ | Scripts that run the built program on a real terminal, and grow many mountains |
