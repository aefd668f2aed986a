# The Mountain That Heals

Dig for amber inside a living mountain. Your tunnels knit shut behind you, and leave scars that can never be dug again, so every trip leaves fewer ways in for the next.

    stet build
    tmp/main                          # carries on with your mountain, or grows one
    tmp/main --save trial --seed 12   # a separate game in the folder trial, on mountain 12

It fits a UTF-8 terminal of 80 by 24, and scrolls on a smaller one. The game is saved after every turn, in `$XDG_DATA_HOME/mountain-that-heals` or else `~/.local/share/mountain-that-heals`, so you can quit at any time.

## How to play
Choose a way in, dig to some amber, and walk out into the open air to keep it. The richest lies deep, around the heart. Each open cell shows how many turns it has left, or ∞ if no sap reaches it. If yours closes, you lose your sack. A mountain is finished when no more amber is in reach.

| Key | What it does |
|-|-|
| Arrows, `wasd` or `hjkl` | Step or dig. A pick lasts 20 swings a trip. At camp, choose a way in |
| Enter | Go in |
| `p` | Prop your cell and the open ones next to it, for 12 more turns. You have 3 props a trip |
| `c` | Clamp the vein that you're standing on, which dries all its branches beyond you until the trip ends. You have 2 clamps a trip |
| `.` | Wait a turn |
| `g` | Give up the trip, and its sack |
| `n` | At camp, leave for a new mountain |
| `?`, `q` | Help with a legend, and quit |

Coming back by your own tunnel saves a way in. To keep it open, follow a vein inward and clamp it behind you.

## What's proved
- A cell heals if, and only if, it's open and has a solid wall that's connected to a working vein, through at most four steps of living ground. A vein works if no clamp is between it and the heart. The nearer the vein, the faster the cell heals. The night after a trip follows the same rule.
- The count that's worked out for an open cell is exactly the turn on which it closes if you wait, and a cell with no count never closes while you wait. Drawing the counts is only tested.
- During a trip, no step, swing, prop or clamp makes any cell close sooner than waiting would have. That props and clamps gain as much time as they should is only tested.
- No action removes a scar, and a game that's encoded for saving decodes to exactly the same game.
- The amber in the ground, in your sack, at camp and in lost sacks always adds up to the same total. Only walking out adds to what's at camp.
- You're never inside solid ground, and an action that's refused changes nothing.

Everything else is only tested: growing a mountain, the "way out" and "in reach" figures, the screen and its keys, and the save file, under kills, power cuts, a full disk and a second copy of the game. A saved game is checked as it's read, and one that can't be read is left alone.

## Where things are
| In src/ | What it has |
|-|-|
| grid, ground, veins | Positions, what a cell holds, and the tree of veins |
| sap, healing, forecast | Where sap reaches, a turn of healing, and the counts |
| game, lamp, routes | The miner's actions, what they've seen, and where they can get to |
| delay | The proof that acting never hastens a closing |
| generate | A mountain from a seed |
| app, view, map, help | The interface |
| main, save | The terminal and the save folder |
