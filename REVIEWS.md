# Reviews

## 2027-01-08, at 6cde5c3
I found no bug.

### What I tried
All of it was in the built program, on a pseudo-terminal. There was no browser, so I haven't seen a chart or a booklet in print.

- **Booklets and charts** of 800 random recipes, with 1 to 26 fabrics, squares of 1 to 12 inches, levels out to 10^18 and addresses of up to 40 digits. A separate model worked out each booklet from the chart's pieces. The shopping, cutting, units and sections all agreed, including 1,040 rows from a leftover, and each booklet's way back gave the same bytes. The ticket's cases 1 to 4, and case 5's frame of 4 by 4, have the ticket's numbers.
- **Copies:** 2,388 in those quilts. Each matched after its turn, lay where its notice said, and overlapped no earlier one. I also timed `f` on over 3,000 large frames, mostly in recipes with a plain background.
- **Recipes and options:** names with markup, emoji or 300 letters; files that were cut short, doubled, in other encodings or piped in; and each option at its limits.
- **Saving** where a link, a folder or a pipe has the name, in a folder that was removed, and from four programs at once. All 160 of their saves made a file.
- **The screen:** terminals from 1 by 1 up, few colors or none, keys while a sheet is open, and going back after a zoom or a change of recipe.

### For the owner to decide
1. **The search can say that there's no copy within 256 squares when there's a turned one.** NOTES.md measures the search's reach between top left corners, but the distances that a user is told are between centers. Open this recipe with `--frame=12x144 --at=0,94,-60`, and press `f` twice:

       fabric a red Red
       fabric b white White
       square a = a2 a/b b b
       triangle a = b\a b b
       square b = b b1 b b
       triangle b = b b b

   At 24, -14 it says "There's no new copy within 256 squares." Yet `--frame=144x12 --at=0,-188,120` is one, 212 west and 134 south, which is 251 squares away. I met this only in a recipe that I made for it. Should the notice and the reach use one measure?
2. **`f` can hold the screen for about 10 seconds** on a very large frame that's mostly background. The slowest that I saw took 11. This one took 10½, with `--frame=446x210 --at=0,302,-401`. Is that acceptable?

       fabric a white White
       fabric b red Red
       square a = a/a a' a'1 a
       triangle a = a/a a' a
       square b = a'\a' a/b a/a' b'/a
       triangle b = a\b b' a'

3. **A strip for three squares stays when the leftover is too short,** which is NOTES.md's open question. Its example behaves as it says. Sometimes the ends of the other strips for units would do. In Evening Star with `--square=2 --frame=13x29 --at=0,51,3`, Cheddar's fourth plain strip is for three squares of 2½ inches, while six ends of 2⅝ inches go unused. I buy 1 yard where ⅞ would do. Should those ends count?
4. **A backing with seams can have less than its extra 8 inches,** as NOTES.md allows. With `--frame=24x24`, a quilt of 72 inches gets two widths, which make 79½ once they're joined. The booklet doesn't mention it. Should the seams be added?
5. **A chart from past level 10^18 can't be reopened,** as README.md says, and saving it gives no warning. Try `--at=1000000000000000000,0,0`, then `+` and `s`. Nobody could get there by zooming alone.

I couldn't try a disk with no exclusive rename, which is the other gap that README.md names.
