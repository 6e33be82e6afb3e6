# Reviews

## 2027-01-07, after the boathook (93ed9ee)
No bug found.

### What I tried
- A bot played the built game in tmux from the screen alone, for four minutes in each cellar, at 78
  and 80 columns and with each kind of color. On about 23,000 screens, the cells, the blobs, the key's
  size, its drop and the hint all matched what was drawn. It hooked the key 108 times, and saw the
  hint withheld 5 times for a near key behind a wall.
- By hand: holding G, E, F, Q, R, Y, N, Space, Enter and keys that aren't the game's; G before the
  first step; Alt-Y, Alt-Esc and a paste at a question; shrinking the terminal and growing it again;
  Ctrl-Z and `fg`; bad cellar numbers; and no terminal.
- The tests' bots, on 200 new seeds in each cellar. The one that only runs at the key got out of
  cellars 1 to 4 every time, out of 5 in 198 tries, and out of 6, 7 and 8 in 6, 8 and 7. The one that
  works the gates got out of those three in 199, 200 and 190.
- One step and then standing still, lit or hooded, never freed the key in 1,600 tries.
- From about 4,700 scattered positions, the pieces merged in the dark within 4.1 seconds. From 11,200
  positions, a player who was handed the key got to the door within 11.1 seconds. No slime was ever
  left under a dropped gate after a tick.

### For the owner to decide
1. **With the hook, cellar 6 hardly keeps NOTES.md's rule 13.** A bot that runs at the key and holds
   G, and never works the gate, got out in 47 of 200 tries. That's 4.7 in 20, where the limit is 5.
   In cellars 7 and 8 it was 24 and 14 of 200. This is the second open question in NOTES.md.
2. **In cellar 5, one cell can plug the gap above the door for as long as you stand at it.** The cell
   sits between the two long grates, and the rest of the slime lies in a U below it. It won't flee,
   since it can't join the rest in the light. A bot that had the key and kept pressing down drowned
   there, with 45 seconds or more to spare when it got the key, in 3 of 400 tries (`Game.new` seeds
   1150 and 1185, and 1174 with the hook). Hooding or backing off for a second cleared it each time.
   That's within the rules, but the hint only says "Run to the door!"

## 2027-01-07, a second look after the boathook (cd920b9)
No bug found. This looked where the review above didn't.

### What I tried
- The real clock. Ten seconds took ten off the water with a key repeating 30 or 500 times a second,
  and on a terminal of 1000 by 300. Cellar 5 flooded in 70.0 seconds under a stream of mouse reports.
  Stopping the process for five seconds didn't make the water jump, and pausing and resuming 100
  times gave no extra steps.
- What else a terminal sends: clicks and the wheel, function and keypad keys from xterm and the Linux
  console, focus reports, control keys, bad UTF-8, Alt with a key that begins an escape sequence, and
  an arrow that arrives in two parts. None took a wrong step, worked a gate or quit. An arrow whose
  parts come 0.2 seconds apart pauses, as Esc does.
- Nine settings of TERM and NO_COLOR, terminals from 0 by 0 up, four signals, and closing the
  terminal. In eight minutes of random play in 16 and 256 colors, I listed each glyph's colors as
  they were sent. Only the slime's own filling ever had its ink the same as its background.
- Rule 13 with other players who only run at the key: at 3, 5, 7 or 10 steps a second, and at 5 or 10
  seeing the board 0.3 seconds late. Without the hook, none got out of a deep cellar in more than 10
  of 100 tries. The bot that works the gates, given the hook too, got out in 100, 97 and 86 of 100.
- Holding one arrow for a whole try never won, in 800 tries over the eight cellars.
- After 30 to 60 seconds of restless play with the hood and the gates, a bot with a ten-minute flood
  got out in 799 of 800 tries. The other one stood at the plug in cellar 5, which is item 2 above.

### For the owner to decide
1. **In 256 colors, the rim of the light can't be seen on flooded floor.** With TERM=xterm-256color
   and no COLORTERM, in cellar 1, take five steps down and wait until 0:30. The floor 5 spots east is
   lit, so pieces can't join there, but it has the same color as the dark floor, and Space doesn't
   change it. Once the water had come, that was so for 3 to 8 of the 45 lit spots that I compared,
   all 5 or more spots away. Dry floor and true color showed all 45. NOTES.md says that only the
   shade shows the light there, but no rule asks for it to be exact, as one does for 16 colors.
2. **More on the second open question in NOTES.md.** A player who runs at the key and holds G, and
   sees the board 0.3 seconds late, got out of cellar 6 in 25 of 100 tries, which is just rule 13's
   limit. It takes full speed: at 5 steps a second it was 1 of 100.
