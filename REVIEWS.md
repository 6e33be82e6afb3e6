# Reviews

## 2027-01-07, after the boathook (93ed9ee)
No bug found.

### What I tried
- A bot played the built game in tmux from the screen alone, for four minutes in each cellar, at 78
  and 80 columns and with each kind of color. On about 23,000 screens, the cells, the blobs, the key's
  size, its drop and the hint all matched what was drawn. It hooked the key 108 times, and saw the
  hint withheld 5 times for a near key behind a wall.
- By hand: holding G, E, F, Q, R, Y, N, Space, Enter and keys that aren't the game's; G before the
  first step; Alt-Y, Alt-Esc and a paste at a question; shrinking the terminal and growing it again;
  Ctrl-Z and `fg`; bad cellar numbers; and no terminal.
- The tests' bots, on 200 new seeds in each cellar. The one that only runs at the key got out of
  cellars 1 to 4 every time, out of 5 in 198 tries, and out of 6, 7 and 8 in 6, 8 and 7. The one that
  works the gates got out of those three in 199, 200 and 190.
- One step and then standing still, lit or hooded, never freed the key in 1,600 tries.
- From about 4,700 scattered positions, the pieces merged in the dark within 4.1 seconds. From 11,200
  positions, a player who was handed the key got to the door within 11.1 seconds. No slime was ever
  left under a dropped gate after a tick.

### For the owner to decide
1. **With the hook, cellar 6 hardly keeps NOTES.md's rule 13.** A bot that runs at the key and holds
   G, and never works the gate, got out in 47 of 200 tries. That's 4.7 in 20, where the limit is 5.
   In cellars 7 and 8 it was 24 and 14 of 200. This is the second open question in NOTES.md.
2. **In cellar 5, one cell can plug the gap above the door for as long as you stand at it.** The cell
   sits between the two long grates, and the rest of the slime lies in a U below it. It won't flee,
   since it can't join the rest in the light. A bot that had the key and kept pressing down drowned
   there, with 45 seconds or more to spare when it got the key, in 3 of 400 tries (`Game.new` seeds
   1150 and 1185, and 1174 with the hook). Hooding or backing off for a second cleared it each time.
   That's within the rules, but the hint only says "Run to the door!"
