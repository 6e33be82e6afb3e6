# Notes

## Open questions about the spec
None.

## Rules that must always hold
1. However the slime splits and merges, it has as many cells as it started with.
2. Two cells are in one blob exactly when a chain of cells that touch along an edge joins them.
   Touching at a corner doesn't count.
3. The key drops exactly when its own blob is smaller than the size on the screen.
4. The key is never lost: it's in the slime, on the floor where I can get at it, or in my hand.
5. Nothing gets into a wall, I never pass through a grate, and the slime never covers me.
6. I escape only by bringing the key to the door, and I drown only when the water is at the top.
7. Every cellar can be won, and none wins itself.
8. On a terminal that's big enough, no one key of the game, however long I hold it, quits or
   restarts a cellar that I'm in the middle of.
9. While a question is showing, or the terminal is too small, nothing in the cellar moves and the
   water waits.
10. On any terminal, I can tell the key's blob from the other pieces.
11. Nothing is ever in a shut spot of a gate, and nothing passes through one.
12. However I work the gates, no slime cell is lost or made, and I can still get at the key and the
    door.
13. The deep cellars need their gates. In 20 tries at each, a player who only runs at the key and
    then the door, and doesn't use G, gets out 5 times at most. One who also works the gates gets out
    15 times at least, even seeing the board 0.3 seconds late.
14. On any terminal, I can tell open, shut and marked gates from each other and from all else, and
    can see that one is being wound.
15. G never takes the key from a blob that's big enough to carry it.
16. In play, the hint names G exactly when G would get the key.
17. On any terminal, wet or dry, I can tell lit floor from floor that gets no light.
18. The hint is "Slime in the way? Hood the lantern with Space, or go around it." exactly when I'm in
    play with the key in my hand and the lantern open, I've been on the same spot for a second of play
    or more, and slime touches that spot along an edge.

## Other rules that a player would notice
- Unless a gate cuts it, the slime only splits in the light: on a grate, against a wall or a grate,
  or where it's stretched to a thread beside the lantern.
- The deep cellars' slime is tough. It shuns grates, and the light parts it only on one, with the
  lantern within four spots. It draws a thread back from the lantern, and doesn't let it part.
- Two blobs don't join at a lit spot. A spot is lit if it gets 15% of the lantern's glare, so the
  faintest edge of the light doesn't count.
- On their way to merge, pieces go around a hooded player, and let go of any post that they've ringed.
  They needn't look for a way around the light, so they may wait at its edge.
- With 256 colors, 16 or none, each spot of bare floor or open gate that's lit has a `·`, wet or dry,
  and nothing else has one. In true color, only its shade shows the light.
- Walls block the light, and a grate halves it.
- The slime blocks the player's way, and does no other harm.
- The second on one spot that rule 18 asks for is ten ticks of the water's clock, so after a step
  between two ticks it's up to a tenth short. It runs with the lantern hooded too, and before the
  player has the key. Slime on a grate counts as slime in the way.
- The key drifts from cell to cell, and leans away from the light and toward the thick of its blob.
- No other piece has a color of the key's blob, lit or not, on a grate or not. With no color, none
  has one of its glyphs. Once the key has dropped, no piece is drawn as the key's blob.
- A dropped key stays where it fell. Pieces merge first, by any way that's open. One that has no way
  to any other goes back for the key, if it can reach it.
- A dropped key can be snatched from a grate, or from under a blob that's too small to lift it.
- The key's gauge has a mark at the size where the key drops. Its bar goes past the mark exactly when
  the key is carried, even if that takes rounding up.
- Any blob that's big enough swallows a dropped key again. A key in the player's hand is safe.
- The player runs at most ten steps a second, however fast the keyboard repeats.
- At a question, Q or R changes it to its own, and other keys that aren't answers do nothing. A no
  goes back to play, even if the game was paused. Without a question, Y and N do nothing.
- Before the first step Q asks too, and after a no the water still waits for that step. R restarts
  at once there, but does nothing while the question is showing. The title and endings never ask.
- Caps Lock makes no difference.
- Alt with another key pauses, since that's how a quick Esc and a key arrive. It never resumes, and
  never answers a question. But a terminal sends Alt-Esc as two presses of Esc, so that says no and
  then pauses.
- The flood is the time limit, and slows nobody down. It waits until the first step, and in a pause.
- While the terminal is too small, Q quits at once, and every other key of the game does nothing.
  When it has grown again, a game that was being played is paused, and a question is still there.
- After drowning, the player tries the same cellar again. The slime behaves differently each time,
  and nothing is saved between runs.

### Gates
- A gate is a straight run of three or more spots between two walls. Open, it acts as floor. Shut,
  it acts as wall, for the player, the slime and the light. Each try starts with all of them open.
- With all gates open, the player can walk to every spot of floor.
- The gate that can be worked, and is marked, is the nearest within 7 spots, in a straight line to
  its nearest spot, walls or not. A tie goes to the gate whose first spot is first in reading order.
- E drops it. Each of its spots shuts as soon as it's empty, and no slime enters the others. The
  player and a dropped key are never pushed, so their spot waits.
- Slime under a dropped gate is squeezed out within a tenth of a second, lit or not. Each cell wells
  up at a free spot beside its own blob, and waits only if there's none that the rules allow. So it
  doesn't join another blob at a lit spot. A swallowed key slips and drops as it always does.
- F winds a dropped gate up in two seconds of play, wherever the player goes. It counts as dropped
  until then.
- E does nothing to a dropped gate, and F nothing to one that's open or being wound. Both work with
  the lantern hooded. They do nothing before the first step, under a card, or with no gate in reach.
- In the deep cellars the line of keys names E and F, the hints speak of gates, and the screen
  explains them before the first step.

### The boathook
- In every cellar, G drags a dropped key into the player's hand at once, from 3 spots away at most in
  a straight line. It gets it off a grate, or from under a blob that's too small to lift it.
- The key comes along the line from the middle of its spot to the middle of the player's. A wall, the
  door or a shut spot of a gate on that line stops the hook. The line may graze the corner of one,
  but can't squeeze between two that meet at a corner.
- Slime and grates don't stop it, and nor does a spot of a dropped gate that hasn't shut yet. It works
  with the lantern hooded.
- Casting costs no time and no step, and moves neither the player nor the slime. G does nothing when
  it can't get the key, before the first step, or under a card.
- While G would get the key, the hint is "The key is in reach! Hook it with G!" The line of keys names
  G in every cellar, within 78 columns.
