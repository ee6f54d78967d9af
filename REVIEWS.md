# Reviews

## 2027-01-08, at 6cde5c3
I found no bug.

### What I tried
All of it was in the built program, on a pseudo-terminal. There was no browser, so I haven't seen a chart or a booklet in print.

- **Booklets and charts** of 800 random recipes, with 1 to 26 fabrics, squares of 1 to 12 inches, levels out to 10^18 and addresses of up to 40 digits. A separate model worked out each booklet from the chart's pieces. The shopping, cutting, units and sections all agreed, including 1,040 rows from a leftover, and each booklet's way back gave the same bytes. The ticket's cases 1 to 4, and case 5's frame of 4 by 4, have the ticket's numbers.
- **Copies:** 2,388 in those quilts. Each matched after its turn, lay where its notice said, and overlapped no earlier one. I also timed `f` on over 3,000 large frames, mostly in recipes with a plain background.
- **Recipes and options:** names with markup, emoji or 300 letters; files that were cut short, doubled, in other encodings or piped in; and each option at its limits.
- **Saving** where a link, a folder or a pipe has the name, in a folder that was removed, and from four programs at once. All 160 of their saves made a file.
- **The screen:** terminals from 1 by 1 up, few colors or none, keys while a sheet is open, and going back after a zoom or a change of recipe.

### For the owner to decide
1. **The search can say that there's no copy within 256 squares when there's a turned one.** NOTES.md measures the search's reach between top left corners, but the distances that a user is told are between centers. Open this recipe with `--frame=12x144 --at=0,94,-60`, and press `f` twice:

       fabric a red Red
       fabric b white White
       square a = a2 a/b b b
       triangle a = b\a b b
       square b = b b1 b b
       triangle b = b b b

   At 24, -14 it says "There's no new copy within 256 squares." Yet `--frame=144x12 --at=0,-188,120` is one, 212 west and 134 south, which is 251 squares away. I met this only in a recipe that I made for it. Should the notice and the reach use one measure?
2. **`f` can hold the screen for about 10 seconds** on a very large frame that's mostly background. The slowest that I saw took 11. This one took 10½, with `--frame=446x210 --at=0,302,-401`. Is that acceptable?

       fabric a white White
       fabric b red Red
       square a = a/a a' a'1 a
       triangle a = a/a a' a
       square b = a'\a' a/b a/a' b'/a
       triangle b = a\b b' a'

3. **A strip for three squares stays when the leftover is too short,** which is NOTES.md's open question. Its example behaves as it says. Sometimes the ends of the other strips for units would do. In Evening Star with `--square=2 --frame=13x29 --at=0,51,3`, Cheddar's fourth plain strip is for three squares of 2½ inches, while six ends of 2⅝ inches go unused. I buy 1 yard where ⅞ would do. Should those ends count?
4. **A backing with seams can have less than its extra 8 inches,** as NOTES.md allows. With `--frame=24x24`, a quilt of 72 inches gets two widths, which make 79½ once they're joined. The booklet doesn't mention it. Should the seams be added?
5. **A chart from past level 10^18 can't be reopened,** as README.md says, and saving it gives no warning. Try `--at=1000000000000000000,0,0`, then `+` and `s`. Nobody could get there by zooming alone.

I couldn't try a disk with no exclusive rename, which is the other gap that README.md names.

## 2027-01-08, a second review, at 59e0fc0
I found no bug. I looked where the review above didn't, and its five points still stand.

### What I tried
All of it was in the built program, on a pseudo-terminal. I had no browser either.

- **Routes:** about 25,000 random keys, mixing moves, zooms, resizing, `o`, `n`, `p`, `f` and `b`. They started in 250 random recipes, with columns and rows near 0, 10^9, 2^31, ±2^63, ±2^64 and -2^128. At 1,000 stops, the address, the screen's patches and counts, and the chart's pieces all agreed with a separate model. It divides patches by README.md's notation, but copies the program's choice of spine and home.
- **How near a copy is:** each of the 3,444 on those routes was the nearest that a plain search found. I pressed `f` there only when a copy lay within about 50 squares.
- **Blank quilts:** the 62 of those recipes that were blank opened with the notice, and no other did.
- **Inventing:** 600 numbers, including 0 and 2^32 - 1, gave 600 different recipes. Each reads back, and its quilt uses all its fabrics. The number on a chart made after `i` brings that chart back.
- **Typing slips:** 4,000 recipes with one or two random edits. Each exited with 2, or printed a recipe that reads back.
- **Keys and signals:** several terminals' codes for arrows, pasted text, bytes that aren't UTF-8, typing ahead, Ctrl-Z with a resize before `fg`, and closing the terminal. SIGTERM, SIGHUP, SIGINT and SIGQUIT each put the terminal back.
- **A save that's cut short,** by a signal or a limit on a file's size. None left part of a file under a chart's or a booklet's name. Only SIGKILL left a hidden temporary file, and the next save worked.
- **Held keys:** 5,000 moves, 2,000 zooms out and back in, 1,000 copies in a row, and 30 inventions. Each run took under 10 seconds, and the largest chart and booklet took under one.

### For the owner to decide
1. **A terminal with 16 colors can show Red as blue, and Blue as red.** Its colors go by the order of the fabrics, whatever the recipe's colors are. Give Evening Star the fabrics `a red Red`, `b white White` and `c blue Blue`, and open it with `TERM` set to `xterm`, `screen` or `linux`, and no `COLORTERM`. The swatch for "16 Red" is blue, and the one for "48 Blue" is red. NOTES.md allows it, but a member could choose a view there and sew it with those colors swapped. Should each fabric get the nearest basic color that's free?
2. **Ctrl-C can't stop a slow `f`, and nothing says that it's searching.** With the input in point 2 of the review above, the last line kept its hints. Ctrl-C took effect only when the search ended, 17 seconds later on a busy machine. Should a search be stoppable?
3. **README.md says that a failed check of a copy would crash the program, but it would carry on.** I know of no input that fails that check, so I forced it in a scratch copy. The frame stayed put, the last line said "A bug stopped the last change. Details are shown when you quit.", and `q` exited with 0. No wrong copy is shown, so only the wording is off. It also means that an exit with 0 doesn't show that no key panicked.
