# Notes

## Open questions about the spec
- **Can the slime take the key back?** The spec says that the player must "snatch" it. Here a
  dropped key is swallowed again by any blob that's big enough to carry it. A key in the player's
  hand is safe.
- **What does the flood do?** The spec only says that there is one. Here it's the time limit, and
  it slows nobody down.

## Rules that must always hold
1. However the slime splits and merges, it has as many cells as it started with.
2. Two cells are in one blob exactly when a chain of cells that touch along an edge joins them.
   Touching at a corner doesn't count.
3. The key drops exactly when its own blob is smaller than the size on the screen.
4. The key is never lost: it's in the slime, on the floor where I can get at it, or in my hand.
5. Nothing gets into a wall, I never pass through a grate, and the slime never covers me.
6. I escape only by bringing the key to the door, and I drown only when the water is at the top.
7. Every cellar can be won, and none wins itself.
