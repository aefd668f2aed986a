# The Mountain That Heals

Dig for amber inside a living mountain. Your tunnels knit shut behind you, and leave scars that can never be dug again, so every trip leaves fewer ways in for the next. A season is five mountains, and your score is the amber that you haven't spent on gear.

    stet build
    tmp/main                          # carries on with your mountain, or grows one
    tmp/main --save trial --seed 12   # a separate game in the folder trial, grown from seed 12

It fits a UTF-8 terminal of 80 by 24, and the smallest that it needs is 46 by 15. From there up, every figure, message and key shows whole. On a small screen the map follows you, and the arrows, Page Up and Page Down scroll the help. The game is saved after every turn and every purchase, so you can quit at any time. It's kept in the folder mountain-that-heals, under `$XDG_DATA_HOME`, or else `$LOCALAPPDATA`, or else `~/.local/share`.

Every key checks the save file, even `q`. If it's missing from its folder, your game is saved again. If it holds anything but what this window last read or wrote, it's left alone, and you play on under "Not saved: the save file has changed". Quitting then exits with 1, and your unsaved turns are lost. To keep them instead, move that file away first. There's one limit: a save takes a last look at the file just before it replaces it, so a file that you or another program swap in at that very instant is saved over. Two windows of the game take turns, so they don't do that to each other.

## How to play
Choose a way in, dig to some amber, and walk out into the open air to keep it. The richest lies deep, around the heart. Each open cell shows how many turns it has left, or ∞ if no sap reaches it. If yours closes, you lose your sack and your pack. A mountain is finished when no more amber is in reach.

| Key | What it does |
|-|-|
| Arrows, `wasd` or `hjkl` | Step or dig. You have 20 free swings a trip. At camp, choose a way in |
| Enter | Go in |
| `p` | Prop your cell and the open ones next to it, for 12 more turns. You have 3 free props a trip |
| `c` | Clamp the vein that you're standing on, which dries all its branches beyond you until the trip ends. You have 2 free clamps a trip |
| `i` | Set an iron clamp, if you've bought one. It also holds through the night, until your next trip ends |
| `.` | Wait a turn |
| `u` | Underground, take back your last turn, unless it left a scar |
| `g` | Give up the trip, its sack and your pack |
| `b` | At camp, open the store. Esc closes it |
| `n` | At camp, leave for the next mountain, or on the fifth, end the season |
| `?`, `q` | Help with a legend, and quit |

Coming back by your own tunnel saves a way in. A vein goes on feeding its walls once you've dug it out, so to keep your tunnel open, follow a vein inward and clamp it behind you.

### Taking back a turn
`u` puts everything back as it was before your last step, swing, prop, clamp or wait, except that what the lamp has lit stays lit. It's free, and is saved at once. It goes back one turn only, and you can use it again after any new turn. There's nothing to take back at camp, or just after going in, taking a turn back or reopening the game. A scar is for ever, so a turn in which a cell closed can't be taken back.

### The season
The five mountains start with 9, 7, 5, 4 and 3 ways in. Amber that you bring home goes into your purse, and counts toward that mountain's haul. The verdict and the record go by the haul, which spending never lowers. Your purse and pack come with you to the next mountain. When you end the season, your purse is your score, and the best score is kept. The next season starts with an empty purse and pack.

### The store
| Key | Item | Price | The pack holds |
|-|-|-|-|
| `1` | 5 swings | 2 | 15 swings |
| `2` | a prop | 1 | 3 |
| `3` | a clamp | 3 | 2 |
| `4` | an iron clamp | 6 | 1 |

Each trip starts with the free kit plus your pack, and the free kit is used first. Walking out keeps what's left of the pack. Being caught or giving up loses all of it, but never your purse.

An iron clamp, which shows as Ø, holds through the night after its trip, however that trip ends, and even if its own cell turns to scar. So the tunnels that it keeps dry are still open in the morning, and their way in is saved. It slips when your next trip ends, before that night.

## What's proved
The proofs cover what each action does, but not the keys and the screen. It's only tested that a key plays the right action, just once, that the screen shows the right counts, figures and reasons, and that it cuts none of them off.

- **Healing.** A cell heals if, and only if, it's open and has a solid wall that's connected to a working vein, through at most four steps of living ground. The nearer the vein, the faster the cell heals. A propped cell stays open for as long as its prop lasts.
- **Veins.** A vein has no gaps, and works if no clamp is between it and the heart. A clamp dries the vein in its cell and the branches beyond it, and no others.
- **Dug-out veins.** Digging out a cell of a working vein leaves all other ground just as well fed. If you wait, that cell closes within 15 turns, provided that it has living ground beside it and no prop.
- **Counts.** An open cell's count is exactly the turn on which it closes if you wait, and a cell whose count is ∞ never closes while you wait. During a trip, the counts are worked out from the game as it stands.
- **Turns.** While a trip goes on, each action does its one job, uses up just the tool that it needs, from the free kit before the pack, and is followed by one turn of healing. None makes a cell close sooner than waiting would have, so no count drops by more than one in a turn.
- **Refusals.** You can always wait or give up, and step into open tunnel or out into the sky. You can dig rock and amber, prop, and clamp a working vein for as long as your tools last, and at camp you can take any way in. Any other step, swing, prop or clamp is refused, and changes nothing.
- **Taking back.** You can take back your last turn if, and only if, it began and ended underground, left no scar, and you haven't since taken it back or reopened the game. The game is then exactly as it was before that turn, except that what's lit stays lit, so you never gain amber or gear. Otherwise only the message changes. You can still take a turn back after a refused action. It's only tested that you can after the help or a question, and that the extra light makes no difference to later play.
- **Being caught.** A trip ends only when you walk out, give up or are caught. You're caught only by entering or staying in a cell whose count is 1, and then always, unless you prop or clamp. A prop always saves you, and a clamp does if, and only if, it slows your walls enough. You're never inside solid ground.
- **The night.** However a trip ends, every clamp slips except an iron one from that trip, which slips when the next trip ends. The mountain then heals, as it does by day, until nothing more can. No clamp comes off at any other time, unless you take back the turn that set it. Working out the night or the counts never loops for ever.
- **Scars.** No action removes a scar, and nothing in the interface does, except leaving for a new mountain. That leaving needs a yes is only tested.
- **Amber.** The amber in the ground, in your sack, in the haul and in lost sacks always adds up to the same total, for as long as you stay on one mountain. Only walking out adds to the haul, and only being caught or giving up loses a sack.
- **The purse.** It's exactly what you've brought home this season less what you've paid, and is never below 0. A purchase succeeds if, and only if, you're at camp, it all fits and you can pay. It then takes the price above, adds that one item, and changes nothing else. A refused one changes nothing at all.
- **The pack.** Only buying adds to it, though taking back a turn returns the tool that the turn used. It's never worth more than you've paid this season. Walking out keeps what's left of it, and being caught or giving up empties it.
- **The season.** When you leave a mountain, its haul becomes the record if it's higher. Your purse and pack come along, except from the fifth. There the purse becomes the best season if it's higher, and both are emptied.
- **Saving.** What a save is given to write can be read back as exactly the game that's being saved. If a saved game is found, play carries on from it. Quitting succeeds only if a last save of the game that you were playing does, and a save succeeds only if it has written that game or has just read it from the file. It's only tested that every key brings a save, that a failure gives exit code 1, and that the file is the one that the next run reads.
- **Other games.** Nothing is saved until a folder has been locked and any game in it has been read. Each save first checks that the folder is the locked one, or else locks the new one and finds no game in it. It then reads the file, and goes on only if that's missing or holds what the window has on record as its own. No file is removed, and a save replaces just one. It's only tested that the record is of what the window last read or wrote, that the lock is kept, that one folder is told from another, that the save goes to the folder that was checked, and that a file that arrives during a save is noticed, within the limit above.

## What isn't
These are only tested too: growing a mountain (20,000 seeds), which ways in each one keeps, the size of the free kit, the 10 to 40 turns that a cut lasts and the 12 that a prop adds, what each kind of amber is worth, the lamp, that no count outgrows its cell's three digits, the "way out" and "in reach" figures, and the save file, under kills, power cuts, a full disk, other copies of the game, and a file or a folder that's removed or replaced during play. It's proved that the code for veins never panics, but not that the rest doesn't.

A saved game is checked at run time as it's read, and one that can't be read is left alone. That its checksum catches damage is only tested. A save from a build that had no checksums is still read, and gains one on your next turn. One from before there were seasons opens as mountain 1, with its amber in your purse. Both are only tested. Earlier builds can't read today's saves, and report them as damaged.

## Where things are
| In src/ | What it has |
|-|-|
| grid, ground, veins | Positions, what a cell holds, and the tree of veins |
| sap, healing, forecast | Where sap reaches, a turn of healing, and the counts |
| game, lamp, routes | The miner's actions and purse, what they've seen, and where they can get to |
| season, gear | The ways in that each mountain keeps, and the store's prices and the pack |
| rules, delay | The terms of the claims about a turn, taking one back or a purchase, and the proof that acting never hastens a closing |
| generate | A mountain from a seed |
| app, view, map, store, help, page | The interface |
| main, save | The terminal and the save folder |
