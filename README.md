# The Slime Has the Key

This is a game for the terminal. The cellar is flooding, and a slime has eaten the only key. It hates your lantern, so you can herd it through grates and into corners until it oozes apart. When the key drops out, snatch it before the pieces merge again, and run to the door. There are eight cellars, and the last three have gates.

The slime is made of cells, and keeps to three rules:

1. Splitting and merging never change the number of cells.
2. Cells that touch along an edge are in one blob. Touching at a corner doesn't count.
3. The key drops exactly when its own blob falls below the size on the screen.

## Building it
You need Stet's toolchain, and a terminal of 80 by 24. The game looks best in true color. In this folder, run:

    stet build
    tmp/main

To start in the third cellar, run `tmp/main --cellar 3` instead. The game opens with its instructions, and Enter then shows the first cellar. Without color, that looks like this:

```text
Cellar 1 of 8  The Coal Hole                       Water ░░░░░░░░░░░░░░░░ 1:30
Key's blob ██████│██████████ 21  drops below 9              21 cells in 1 blob
            ┴┬┴┬┴┬┴┬┴┬┴┬┴┬┴┬┴┬┴┬┴┬┴┬┴┬┴┬┴┬┴┬┴┬┴┬┴┬┴┬┴┬┴┬┴┬┴┬┴┬┴┬┴┬
            ┬┴                                                  ┬┴
            ┴┬· · · · ·                                         ┴┬
            ┬┴· · · · · ·             ┬┴                        ┬┴
            ┴┬· · · · · · ·           ╫╫                        ┴┬
            ┬┴· · · · · · ▒▒▒▒▒▒      ╫╫                        ┬┴
            ┴┬· · · · · ▒▒▒▒><▒▒▒▒    ╫╫                        ┴┬
            ┬┴· @*· · · ▒▒▒▒o╖▒▒▒▒    ╫╫                        []
            ┴┬· · · · · ▒▒▒▒▒▒▒▒▒▒    ╫╫                        ┴┬
            ┬┴· · · · · · ▒▒▒▒▒▒      ╫╫                        ┬┴
            ┴┬· · · · · · ·           ╫╫                        ┴┬
            ┬┴· · · · · ·             ┬┴                        ┬┴
            ┴┬· · · · ·                                         ┴┬
            ┬┴                                                  ┬┴
            ┴┬┴┬┴┬┴┬┴┬┴┬┴┬┴┬┴┬┴┬┴┬┴┬┴┬┴┬┴┬┴┬┴┬┴┬┴┬┴┬┴┬┴┬┴┬┴┬┴┬┴┬┴┬
                 The water starts to rise at your first step.
   Arrows or WASD run   Space lantern hood   G boathook   P pause   Q quit
```

## Playing it
You're `@*`, or `@.` with the lantern hooded. The key is `o╖`, a grate is `╫╫` and the door is `[]`. The blob with the key is the bright green one, made of `▒▒`, and the other pieces are `░░`. Pieces can't join on lit floor, which has a `·` unless your terminal has true color.

The key drops when its gauge shrinks to the `│`. It then flashes, and once you have it, the door does. The water waits for your first step, and in a pause. Its gauge and clock turn red for the last 15 seconds.

| Key | What it does |
|-|-|
| Arrows, WASD or HJKL | Run. Run into a dropped key to snatch it, and into the door to open it. |
| Space | Hood or open the lantern. Hooded, you can get around the slime without pushing it. |
| G | Cast the boathook at a dropped key. |
| E, F | Drop the marked gate, or wind it up. |
| P or Esc | Pause and resume. |
| R, Q | Restart the cellar, or quit. In the middle of a cellar, they pause and ask first. |
| Y, N | Answer yes or no. Enter, P and Esc say no too. |
| Enter | Go on from a card, such as the title or an ending. |

A piece that has nowhere to flee from your light can block your way to the door, and the hint under the board then says so. Go around it, or hood the lantern, so that it can join the others and move off.

### The boathook
In every cellar, G drags a dropped key into your hand at once, from up to 3 spots away in a straight line. It gets the key off a grate or from under a piece that's too small to lift it, past any slime or grate in between, and with the lantern hooded. A wall, the door or a shut gate in the way stops it. The hint tells you when the key is in reach. Casting costs no time and no step, and a miss does nothing, so you can hold G.

### The deep cellars
In cellars 6 to 8 the slime is tough. The light only parts it on a grate, and it keeps off those, so you'll need the gates. A gate is `::` when it's open, `██` when it's shut and `^^` while it's being wound up, which takes two seconds. The one that you can work is the nearest within 7 spots, and has `◆◆` at its ends. Dropping it cuts any slime that's under it, and keeps the pieces apart.

The key tends to trail behind a fleeing slime. So drive the slime through a gate, and press E when most of it is through and the key is still on your side. If you miss, press F, let the pieces merge, and drive it back.

This is how often the tests' bots get out, in 20 tries at each cellar:

| Cellar | Only runs at the key and the door | Runs, and hooks the key as soon as it can | Runs and works the gates, seeing the board 0.3 seconds late |
|-|-|-|-|
| 6, The Sluice | 0 | 5 | 19 |
| 7, The Three Vaults | 2 | 3 | 20 |
| 8, The Oubliette | 1 | 2 | 20 |

## What's proved
`stet prove --thorough` proves all of this section, for any seed and any play. A tick is a tenth of a second of play.

The three rules come first:

1. Within a cellar, the number of slime cells never changes, however the gates are worked.
2. The blob at a spot is exactly the cells that are joined to it along edges, each counted once. The list of blobs has each such blob once, and leaves no cell out.
3. Until you take it, the key is carried exactly when its own blob has at least the cellar's carrying size. That holds after each single cell moves.

**The slime.** Every move that it plans takes a real cell to a free spot, outside the walls and the dropped gates, and not under you. A blob moves one cell at a time, to a spot beside itself. Such a move can only split it if the cell leaves a lit spot or a dropped gate, and can't join it to another blob at a lit spot.

**The key.** A swallowed key only goes to a cell that touches its own, so it never jumps to another blob. A dropped key is never in a wall, and stays where it fell until you take it or a big enough blob swallows it there. A key in your hand stays there.

**The boathook.** In play, G gets the key exactly when it has dropped within 3 spots, and the straight line to it crosses no wall, door or shut spot, and doesn't squeeze between two of those at a corner. At any other time G does nothing. So it never takes the key from a blob that can carry it. Casting moves neither you nor the slime, and costs no time and no step.

**The gates.** Neither you, the slime nor the key ever gets into a shut spot, and no slime enters a dropped gate even for an instant. Each try starts with every gate open. The gate in reach is the nearest within 7 spots. Dropping changes only that gate, and only if it's open. Winding starts only on that gate, if it's dropped and not yet being wound, and counts down 20 ticks. Neither costs time or moves you, the slime or the key. E and F do nothing before your first step, under a card or with no gate in reach, and within a try no other key works a gate. When a dropped gate squeezes the slime, each cell under it goes to a free spot beside its own blob, and stays only if the rules allow no such spot.

**Your steps.** You only stand on bare floor, or in a gate that hasn't shut there. You take at most one step in a tick, and the first that you ask for is taken at once. Hooding the lantern costs no time and moves nothing, and within a try only Space hoods or opens it.

**The water and the endings.** Each try has its cellar's carrying size and time. Nothing but a step starts play, and the water waits for it. You escape exactly when you run into the door with the key, and drown exactly when the time runs out. An ending's card is due exactly then, and it's the right one. It stays until you press Enter, or R for the same cellar, or quit. Only an escape leads to another cellar.

**The hints.** The hint names G exactly when G would get the key. In play with the key, it tells of slime in the way exactly when your lantern is open, you've been on one spot for ten ticks or more, and slime touches that spot along an edge. Otherwise it tells you to run, and at no other time does it say either. Those ticks pass only as the water's do, and start again only when you move or a try begins.

**Pausing and quitting.** A paused game doesn't change. There, keys can only resume or ask a question, and no step is saved up. In a cellar Q only asks, and so does R once you've taken a step. The card has that question, and nothing in the cellar changes until you answer. Y does what was asked, a no goes back to the same game, and without a question Y and N do nothing. A key with Alt or another modifier never resumes or answers. On a terminal that's big enough, only two of the game's keys quit: Y at "Quit the game?", and Q at the title or an ending. Once the terminal is found to be too small, Q quits at once, and no key changes the game.

## What's only tested
`stet test --thorough --scripts` runs the tests. Those that play the eight cellars try a few seeds each. The proofs are about calls that return, so nothing proves that the game never panics or hangs.

**What the proofs take as given.** Reading a cellar's picture is only tested, and so is looking up a tile, the glare at a spot or whether it's in a dropped gate. Each starting position is checked at run time.

**That the slime moves as it should.** The proofs say what one move may not do, and a slime that never moved would pass. So a restless bot harries it in the eight cellars and in random ones, and each cell's move is looked at. That shows that a tick has only lawful moves, that they go by your lantern's light, and that the slime does part, but only where NOTES.md lets it. The pieces that the bot scatters merge within six seconds in the dark with the gates open. Slime that's strewn at random merges within ten, and has a dropped key within twenty. With any gates dropped, each piece takes an open way to another, or else to the key, within twenty. Other tests show how the light falls, that the hood and a shut gate stop it, how the slime flees it, which way the key leans, and that each try takes another course.

**That the gates and the hook work.** Tests show that E does drop a gate, that F does wind it as you play, that the squeezing comes at the start of each tick, and that a tie for the nearest gate goes by reading order. In random cellars, the gates' spots shut and open as a plain model's do. With every layout of walls in between, the hook never gets a key that they fence off from you.

**That the cellars can be won.** You can get at every spot where the key could drop, and can wind any gate from beside it. A simple bot wins each of the first five cellars in time, and the table above has the counts for the deep ones. A bot still gets to the door with every gate dropped, and one that does as the hint says gets past a cell that blocks it in cellar 5. A player who stands still never frees the key.

**All that's drawn.** The proofs say which hint or card is due, and stop short of the screen. So in play, the tests count the slime that's drawn, and work out its blobs from the screen alone. Those have to match the numbers, the bright blob, and whether the key has dropped. In true color, 256 colors, 16 or none, no other piece looks like the key's blob, and open, shut, winding and marked gates look like nothing else. However high the water is, lit floor never looks like floor that gets no light.

**The keyboard, the clock and the terminal.** Tests show that each press reaches the game as the right key, with Caps Lock on or off, that each key steers the right way, and that a second step waits for the next tick. They also show that a tick comes ten times a second, and that the game pauses for a terminal that's too small.

## The code
NOTES.md has the rules that must always hold, and the finer ones that this page leaves out.

| In src/ | What's there |
|-|-|
| game.stet | The rules of one try at one cellar. They build on slime.stet, key.stet, gate.stet, hook.stet, light.stet, cellar.stet and grid.stet. |
| instinct.stet, instinct/ | How the slime plans a tick. The folder has a module for each part of that: its surroundings, hide, shape, mood and scent, its flows, the gates' squeeze and the key's drift. |
| proofs/ | The lemmas that show why a blob stays whole in the dark. |
| levels.stet | The eight cellars. |
| app.stet | Pauses, questions, and the way from one cellar to the next. |
| main.stet, view.stet | The terminal and the keys. view.stet draws with board.stet, hud.stet and cards.stet, and paint.stet mixes the colors. |
| NAME.tests | A module's own tests, beside it. |
| play/ | Tests that play a game with no screen, in a file for each subject. |
| screens/ | Tests that type keys and read the screen, in a file for each subject. |
| helpers/ | What the tests share: sample cellars, the bots, a loop that plays them, a screen to type at, a referee who checks the rules, and an onlooker who sees only the screen. |

test/run.stet runs the built program on a terminal of its own.
