# The Slime Has the Key

The cellar is flooding, and a slime has eaten the only key. It hates your lantern, so herd it through grates and into corners until it oozes apart. When the key's blob falls below the size on the screen, the key drops. Snatch it or hook it before the pieces merge again, and run to the door. There are eight cellars, and the last three have gates.

    stet build
    tmp/main               # starts in the first cellar
    tmp/main --cellar 3    # starts in the third

It needs a terminal of 80 by 24, and looks best in true color.

| Key | Does |
|-|-|
| Arrows, WASD or HJKL | Run. Run into a dropped key to snatch it, and into the door to open it |
| Space | Hood or open the lantern. Hooded, you can get around the slime without pushing it |
| G | Cast the boathook at a dropped key |
| E, F | Drop the marked gate, wind it up |
| P or Esc | Pause and resume |
| R, Q | Restart the cellar, quit. In the middle of a cellar, they pause and ask first |
| Y, N | Answer yes or no. Enter, P and Esc say no too |
| Enter | Go on |

You're `@*`, the key is `o╖`, a grate is `╫╫` and the door is `[]`. The blob with the key is the bright green one, made of `▒▒`, and the other pieces are `░░`. Without true color, a `·` marks the lit floor, where pieces can't join. The key drops when its gauge shrinks to the `│`.

A piece that has nowhere to flee from your light can block your way to the door. If you have the key and an open lantern, and have been on one spot for a second of play with slime right beside you (not just at a corner), the hint says "Slime in the way? Hood the lantern with Space, or go around it." In the dark, the piece can join the others and move off.

## The boathook
In every cellar, G drags a dropped key into your hand at once, from up to 3 spots away in a straight line. It gets the key off a grate or from under a piece that's too small to lift it, past any slime or grate in between, and with the lantern hooded. A wall, the door or a shut gate in the way stops it. The hint tells you when the key is in reach. Casting costs no time and no step, and a miss does nothing, so you can hold G.

## The deep cellars
In cellars 6 to 8 the slime is tough. The light only parts it on a grate, and it keeps off those, so you'll need the gates. A gate is `::` when it's open, `██` when it's shut and `^^` while it's being wound up, which takes two seconds. The one that you can work is the nearest within 7 spots, and has `◆◆` at its ends. Dropping it cuts any slime that's under it, and keeps the pieces apart.

**A tip:** the key tends to trail behind a fleeing slime. Drive the slime through a gate, and press E when most of it is through and the key is still on your side. If you miss, press F, let the pieces merge, and drive it back.

These are the escapes of the tests' bots, in 20 tries at each cellar:

| Cellar | Only runs at the key and the door | Runs, and hooks the key as soon as it can | Runs and works the gates, seeing the board 0.3 seconds late |
|-|-|-|-|
| 6, The Sluice | 0 | 5 | 19 |
| 7, The Three Vaults | 2 | 3 | 20 |
| 8, The Oubliette | 1 | 2 | 20 |

## What's proved
A tick is a tenth of a second of play.

**The slime**
- Within a cellar, the number of slime cells never changes, however the gates are worked.
- The blob at a spot is exactly the cells that are joined to it along edges, each counted once. The list of blobs, which the screen counts and colors, has each such blob once and leaves no cell out.
- Every move that the slime plans takes a real cell to a free spot, outside the walls and the dropped gates, and not under you. So an illegal move can't stop the game.
- A blob moves one cell at a time, to a spot beside itself. It can only split if that cell leaves a lit spot or a dropped gate, and can't join another blob if the cell goes to a lit spot. This is proved of each move by itself. That a tick has only such moves, and goes by your lantern's light, is only tested.

**The key**
- Until you take it, the key is carried exactly when its own blob has at least the carrying size. That holds after each single cell moves.
- All through a tick, as cells move and the key drifts, a swallowed key only goes to a cell that touches its own, so it never jumps to another blob. A dropped key stays where it fell until a big enough blob swallows it there. A key in your hand stays there.

**The boathook**
- In play, G gets the key exactly when it has dropped within 3 spots, and the straight line to it crosses no wall, door or shut spot, and doesn't squeeze between two of those at a corner. At any other time G does nothing.
- The hook never takes the key from a blob that's big enough to carry it.
- Casting moves neither you nor the slime, and costs no time and no step.
- The hint names G exactly when G would get the key.

**The gates**
- Neither you, the slime nor the key ever gets into a shut spot, and no slime enters a dropped gate even for an instant. That each spot of a dropped gate shuts as soon as it's empty is only tested.
- Each try starts with every gate open. Working a gate moves neither you, the slime nor the key, and costs no time.
- The gate in reach is the nearest within 7 spots, and a tie goes to the first in the cellar's list. That the list is in reading order is only tested.
- Dropping changes only the gate in reach, and only if it's open. Winding starts only on the one in reach, if it's dropped and not yet being wound, and counts down 20 ticks. That E does drop a gate, that F does wind it, and that the count runs as you play, are only tested.
- A dropped gate squeezes each cell under it out to a free spot beside its own blob. A cell stays only if the rules allow no such spot. That this happens at the start of each tick is only tested.
- E and F do nothing before your first step, under a card or with no gate in reach, and within a try no other key works a gate.

**You**
- You only stand on bare floor or in a gate that hasn't shut there, and neither the slime nor a dropped key is ever in a wall.
- Each try has its cellar's carrying size and time. You escape exactly when you run into the door with the key, and drown exactly when the time runs out. Hooding the lantern costs no time and moves nothing, and within a try only Space hoods or opens it. That it darkens the cellar is only tested.
- There's an ending's card exactly when you've escaped or drowned, and it's the right one. It stays until you press Enter, or R for the same cellar, or quit. Only an escape leads to another cellar.
- You take at most one step in a tick. The first one that you ask for is taken at once: onto free floor, to snatch a dropped key or to open the door. That a second one waits for the next tick, and that each key steers the right way, are only tested.
- In play with the key, the hint tells of slime in the way exactly when your lantern is open, you've been on one spot for ten ticks or more, and slime touches that spot along an edge. Otherwise it tells you to run, and at no other time does it say either. Those ticks pass only as the water's do, and start again only when you move or a try begins.
- Nothing but a step starts play, and the water waits for it.
- A paused game doesn't change. There, keys can only resume or ask a question, and no step is saved up.
- In a cellar Q only asks, and so does R once you've taken a step. The card has that question, and nothing in the cellar changes until you answer. Y does what was asked, a no goes back to the same game, and without a question Y and N do nothing.
- On a terminal that's big enough, only two of the game's keys quit: Y at "Quit the game?", and Q at the title or an ending. A key with Alt or another modifier never resumes or answers a question.
- Once the terminal is found to be too small, Q quits at once, and no key changes the game. Measuring the terminal, and pausing for it, are only tested.

## Where the proofs stop
- They're about calls that return. Nothing proves that the game never panics or hangs.
- Each cellar's starting position is checked at run time. Reading its picture, and looking up a tile, the glare at a spot or whether it's in a dropped gate, are only tested, and the claims take those answers as given.
- They say what the slime may not do, and one that never moved would pass.
- They don't cover reading the keyboard. That each press reaches the game as the right key, with Caps Lock on or off, is only tested.
- They stop short of the screen and the clock. They say which hint or card is due, but that it's drawn, that the board shows the game, and that a tick comes ten times a second, are only tested.

## What's only tested
- That the gates' spots shut and open as a plain model's do, in random cellars.
- That the hook never gets a key that walls fence off from you, with every layout of walls in between.
- How the light falls, and that a shut gate blocks it. How the slime flees it, and which way the key leans.
- That the slime does part, and only on or beside a grate or a wall, as a thread by the lantern, or at a dropped gate, and that the light parts a tough slime only on a grate. A restless bot tries this in the eight cellars and in random ones, and each cell's move is looked at.
- That the pieces which that bot scatters merge within six seconds in the dark with the gates open, wherever the key is. Slime that's strewn at random merges within ten, and has a dropped key within twenty. With any gates dropped, each piece takes an open way to another, or else to the key, within twenty.
- That the screen is honest. In play, the slime that's drawn is counted, and its blobs are worked out from the screen alone. They have to match the numbers, the bright blob, and whether the key has dropped.
- That no other piece looks like the key's blob, and that open, shut, winding and marked gates look like nothing else, in true color, 256 colors, 16 or none.
- That on any terminal, however high the water is, lit floor and open gates never look like those that get no light. With 256 colors, 16 or none, the light's mark is on the lit bare floor and open gates, and nowhere else.
- That hooding the lantern, as the hint says, gets a bot past the cell that plugs its way in two tries at cellar 5.
- That the slime takes another course in each run, and at each try.
- The rest of the drawing, and of what each key does.
- That you can get at every spot where the key could drop, and can wind any gate from beside it. With every gate dropped, a bot still gets to the door.
- That a simple bot wins each of the first five cellars in time, the counts for the deep ones, and that a player who stands still never frees the key.

All that's played in the eight cellars is tried on a few seeds.

## The code
src/game.stet has the rules, on top of slime.stet, key.stet, gate.stet and hook.stet. instinct.stet chooses the slime's moves, with its lemmas in src/proofs/, and levels.stet has the cellars. app.stet leads from one cellar to the next, and view.stet reads the keys and draws with board.stet, hud.stet and cards.stet. The tests' players are in bot.tests, and onlooker.tests reads the screen.
