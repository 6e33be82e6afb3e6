# The Slime Has the Key

The cellar is flooding, and a slime has eaten the only key. It hates your lantern, so herd it through grates and into corners until it oozes apart. When the key's blob falls below the size on the screen, the key drops. Snatch it before the pieces merge again, and run to the door. There are five cellars, each with a bigger slime.

    stet build
    tmp/main               # starts in the first cellar
    tmp/main --cellar 3    # starts in the third

It needs a terminal of 80 by 24, and looks best in true color.

| Key | Does |
|-|-|
| Arrows, WASD or HJKL | Run. Run into a dropped key to snatch it, and into the door to open it |
| Space | Hood or open the lantern. Hooded, you can get around the slime without pushing it |
| P or Esc | Pause and resume |
| R, Q | Restart the cellar, quit. In the middle of play, the first press only pauses |
| Enter | Go on |

You're `@*`, the key is `o╖`, a grate is `╫╫` and the door is `[]`. The blob with the key is the bright one.

## What's proved
- Within a cellar, the number of slime cells never changes.
- The blob at a spot is exactly the cells that are joined to it along edges, each counted once.
- Until you take it, the key is carried exactly when its own blob has at least the carrying size. That holds after each single cell moves. A cell that drains away passes the key to one that touches it, and a key in your hand stays there.
- You only stand on bare floor, and neither the slime nor a dropped key is ever in a wall.
- You escape exactly when you run into the door with the key, and drown exactly when the time runs out.

The slime's moves are chosen by unproved code. That each one takes a real cell to a free spot outside the walls is checked at run time, on every move, and so is each cellar's starting position. The proofs above rest on those checks.

## What's only tested
- How the slime flees, parts and gathers, and how the light falls.
- That the screen shows the sizes that the rules use, and the rest of the drawing and the keys.
- That you can get at every spot where the key could drop.
- That a simple bot wins each cellar in time, and a player who stands still never frees the key. Both are tried on a few seeds.

## The code
src/game.stet has the rules, on top of slime.stet and key.stet. instinct.stet chooses the slime's moves, and levels.stet has the cellars. app.stet leads from one cellar to the next, and view.stet reads the keys and draws with board.stet, hud.stet and cards.stet.
