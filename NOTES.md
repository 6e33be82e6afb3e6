# Notes

## Open questions about the spec
None.

## Rules that must always hold
1. However the slime splits and merges, and however I work the gates, it has as many cells as it
   started with.
2. Two cells are in one blob exactly when a chain of cells that touch along an edge joins them.
   Touching at a corner doesn't count.
3. The key drops exactly when its own blob is smaller than the size on the screen. Not even G takes it
   from a blob that's big enough to carry it.
4. The key is never lost: it's in the slime, on the floor or in my hand. However I work the gates, I
   can still get at it, and at the door.
5. Nothing is ever in a wall or a shut spot of a gate, or passes through one. I never pass through a
   grate, and the slime never covers me.
6. I escape only by bringing the key to the door, and I drown only when the water is at the top.
7. Every cellar can be won, and none wins itself.
8. The deep cellars need their gates. In 20 tries at each, a player who only runs at the key and then
   the door, and doesn't use G, gets out 5 times at most. One who also works the gates gets out 15
   times at least, even seeing the board 0.3 seconds late.
9. On a terminal that's big enough, no one key of the game, however long I hold it, quits or restarts
   a cellar that I'm in the middle of.
10. While a question is showing, or the terminal is too small, nothing in the cellar moves and the
    water waits.
11. On any terminal, I can tell the key's blob from the other pieces, and lit floor, wet or dry, from
    floor that gets no light. I can tell open, shut and marked gates from each other and from all
    else, and can see that one is being wound.
12. In play, the hint names G exactly when G would get the key. It's then "The key is in reach! Hook it
    with G!"
13. The hint is "Slime in the way? Hood the lantern with Space, or go around it." exactly when I'm in
    play with the key in my hand and the lantern open, I've been on the same spot for a second of play
    or more, and slime touches that spot along an edge.

## Other rules that a player would notice

### The light
- Walls block the light, and a grate halves it.
- A spot is lit if it gets 15% of the lantern's glare, so the faintest edge of the light doesn't count.
- The `·` is on lit open gates as well as on lit bare floor, wet or dry, and on nothing else. In true
  color, only its shade shows the light.

### The slime
- The slime blocks the player's way, and does no other harm.
- Unless a gate cuts it, the slime only splits in the light: on a grate, against a wall or a grate, or
  where it's stretched to a thread beside the lantern.
- A tough slime parts on a grate only with the lantern within four spots. It draws a thread back from
  the lantern, and doesn't let it part.
- On their way to merge, pieces go around a hooded player, and let go of any post that they've ringed.
  They needn't look for a way around the light, so they may wait at its edge.
- No other piece has a color of the key's blob, lit or not, on a grate or not. With no color, none has
  one of its glyphs. Once the key has dropped, no piece is drawn as the key's blob.

### The key
- The key drifts from cell to cell, and leans away from the light and toward the thick of its blob.
- Pieces merge before they go back for a dropped key, by any way that's open. One that has no way to
  any other goes back for the key, if it can reach it.
- A dropped key can be snatched from a grate, or from under a blob that's too small to lift it.
- The bar of the key's gauge goes past its mark exactly when the key is carried, even if that takes
  rounding up.
- The hook's line runs from the middle of the key's spot to the middle of the player's. It may graze a
  corner, and a spot of a dropped gate that hasn't shut yet doesn't stop it.

### The gates
- A gate is a straight run of three or more spots between two walls. Open, it acts as floor. Shut, it
  acts as wall, for the player, the slime and the light.
- With all gates open, the player can walk to every spot of floor.
- A gate's distance is measured in a straight line to its nearest spot, walls or not. A tie goes to the
  gate whose first spot is first in reading order.
- Each spot of a dropped gate shuts as soon as it's empty. The player and a dropped key are never
  pushed, so their spot waits.
- Slime under a dropped gate is squeezed out within a tenth of a second, lit or not, but never into
  another blob at a lit spot.
- The winding goes on wherever the player goes, and the gate counts as dropped until it's done.
- E and F work with the lantern hooded.

### Time
- The flood is the time limit, and slows nobody down.
- The player runs at most ten steps a second, however fast the keyboard repeats.
- The second on one spot that rule 13 asks for is ten ticks of the water's clock, so after a step
  between two ticks it's up to a tenth short. It runs with the lantern hooded too, and before the
  player has the key. Slime on a grate counts as slime in the way.
- After drowning, the player tries the same cellar again. The slime behaves differently each time, and
  nothing is saved between runs.

### The keyboard and the screen
- Caps Lock makes no difference.
- At a question, Q or R changes it to its own, and other keys that aren't answers do nothing. A no goes
  back to play, even if the game was paused.
- Before the first step Q asks too, and after a no the water still waits for that step. R restarts at
  once there, but does nothing while the question is showing. The title and endings never ask.
- Alt with another key pauses, since that's how a quick Esc and a key arrive. But a terminal sends
  Alt-Esc as two presses of Esc, so at a question that says no and then pauses.
- When a terminal that was too small has grown again, a game that was being played is paused, and a
  question is still there.
- The line of keys names G in every cellar, within 78 columns. In the deep cellars it names E and F
  too, the hints speak of gates, and the screen explains them before the first step.
