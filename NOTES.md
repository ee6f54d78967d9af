# Notes

## Rules that must always hold
1. A place in the quilt looks the same by whatever route I reach it.
2. I never come to an edge or a smallest piece, and every patch divides as the recipe says.
3. In every version, an address shows the same patches, and a number invents the same recipe. So the way that `Quilt.new` chooses its spine mustn't change, and nor may the inventor's random draws, its critic or its palettes.
4. I'm told that a quilt is blank just when it is and its recipe has several fabrics.
5. On a terminal with 16 colors, no two fabrics of a recipe look alike, and each keeps its color wherever I roam.
6. A copy that's reported is somewhere else, and matches patch for patch, allowing for turns.
7. When I'm told that there's no copy, or no new one, within 256 squares, that's true, whichever way a copy is turned.
8. The same keys take me to the same place and save the same files, however fast I type them and however long a search takes, unless I stop the program. The one exception is that Esc followed within 50 ms by `[` or `O` begins one key, since a terminal begins its arrows with just those bytes.
9. The pieces on my chart cover the frame exactly, with no gap or overlap, in the fabrics that I saw. Two matching triangles in one square are a single piece, and the count for each fabric is what I have to cut.
10. Each square of the frame is in exactly one section of a booklet, just as on the chart.
11. If I buy, cut and pair as a booklet says, I have everything that its sections need, and no strip could be left out. A strip for four or more plain squares counts as needed, even if they'd fit in a leftover.
12. A booklet never has me buy more of a fabric than I would if every plain square came from a plain strip.
13. Within the limit on levels, the recipe and options on a chart or a booklet bring back that very chart or booklet, with no key but `s` or `m`.
14. Saving a chart or a booklet never replaces a file that I already have.

## Other rules that a user would notice

### The frame and the screen
- The frame starts at 8 by 8, or as `--frame` says, just as if it had been resized by keys. It follows whole squares, and keeps its number of squares in a zoom. It can grow past the screen's edges, and never shrinks below one square.
- Each recipe remembers its place and frame until the program ends. Nothing but charts and booklets is saved, so an invented recipe is kept by its number or by one of those.
- There's one size of square for all recipes and levels, and a chart doesn't depend on it. `>` and `<` say the size even when it's at a limit and doesn't change.
- A blank quilt's notice lasts until the next key. The recipe isn't refused, and `--print` says nothing of it.
- The counts on the screen take one line, and end in an ellipsis if they don't fit. A recipe or a list of keys that's too tall for the screen scrolls with Page Up and Page Down.

### Colors
- A terminal with 256 colors shows each fabric in the nearest that can be told from those of the fabrics before it. With 16 colors and more than eight fabrics, with no colors, or with NO_COLOR set, they're shades and letters. Charts and booklets always have the recipe's colors.
- The basic colors of a terminal with 16 are taken to be, in order, black 000000, red cc0000, green 008000, yellow cccc00, blue 000080, magenta cc00cc, cyan 00cccc and white ffffff. The closest fabric and color are paired and set aside, again and again, by the sum of the squared differences in red, green and blue. A tie goes to the earlier fabric, and then the earlier color. All of the recipe's fabrics take part, in view or not.

### Copies
- A copy matches by what would be sewn: the same fabric in the same shape. Which way a plain square faces doesn't count, and two triangles of one fabric match a square of it. So two copies may divide differently when you zoom in. Fabrics match by their letter, even if a recipe gives two of them one color. A mirror image isn't a copy.
- Pressing `f` again skips whatever overlaps an earlier copy, until the frame is moved, zoomed or resized, or you turn to another recipe. The next `f` then starts afresh, and `b` can't go back past it. A frame that's put back just as it was before the next `f` counts as not moved.
- The search tries every position whose address or top left is within 256 squares of the frame's in each direction. It takes the one whose exact center is nearest, and a tie goes to the fewest turns. If there's no copy there, it looks further, but only for copies that were divided from the same larger patches, so that one may not be the nearest.
- When a copy is turned on its side, the frame's width and height swap. If just one side is odd, the distance between the addresses, which the notice gives, is then half a square off each way from the one between the centers.

### Keys, options and exit codes
- Ctrl-C gives the keys before it a quarter of a second to take effect. Then it stops any search, and drops the keys that were waiting for it. Ctrl-Z waits its turn, like any other key.
- There are no Alt keys. A terminal sends Alt and a letter as Esc and that letter, and they count as those two keys.
- `--frame` refuses a side outside 1 to 500. `--square` takes digits and a decimal point, so 3.50 is 3.5, and refuses anything else, such as a sign or an exponent. Both refuse even with `--print`.
- The program exits with 2 for a wrong option or recipe, 1 if there's no terminal, and 130 after Ctrl-C.

### Charts and booklets
- Every chart, even one of 8 by 8, gives `--frame` and then `--at`, together. Only the address may go on over several lines, which have to be joined. A name that's too long for its place is set in smaller type.
- Booklets are numbered apart from charts.
- In a booklet, fabrics go in the recipe's order, and those that aren't in the frame are only in the recipe. A long table goes on to the next page, and a long name or address to the next line.
- Sections are numbered row by row from the top left. Each fits on one sheet, with letters of at least 9 points and the whole frame's row and column numbers. If its lists wouldn't fit there with the fabrics' names, they give just the letters.
- Every strip but the last of its size is cut into as many squares as it gives. The ends of those strips are never used, even if a plain square would fit. A leftover that's exactly long enough is used.
