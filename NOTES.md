# Notes

## Open questions
- Should the nearest copy go by addresses, as the 256 squares do? It goes by exact centers, because ties have to stay as they are. The two differ by half a square each way, for a copy on its side of a frame with one odd side. In Evening Star with `--frame=5x2 --at=0,238,-95`, `f` goes 7 east and 3 north, which ties with a copy 3 east and 6 south.
- Can rule 17 let off Esc that's followed within 50 ms by `[` or `O`? A terminal begins its arrows with just those bytes, so for now they're read as the start of one key. It goes by when they were typed, and a search makes no difference.

## Rules that must always hold
1. A place in the quilt looks the same by whatever route I reach it.
2. I never come to an edge or a smallest piece, and every patch divides as the recipe says.
3. The pieces on my chart cover the frame exactly, with no gap or overlap, in the fabrics that I saw.
4. Two matching triangles in one square are a single piece.
5. The count for each fabric is what I have to cut.
6. A copy that's reported is somewhere else, and matches patch for patch, allowing for turns.
7. Saving a chart or a booklet never replaces a file that I already have.
8. I'm told that a quilt is blank just when it is and its recipe has several fabrics.
9. Within the limit on levels, a chart's recipe and options bring back that very chart, with no key but `s`.
10. Every address shows the patches that it did, and every number invents the recipe that it did.
11. If I buy, cut and pair as a booklet says, I have everything that its sections need, and no strip could be left out.
12. Each square of the frame is in exactly one section of a booklet, just as on the chart.
13. Within the limit on levels, a booklet's recipe and options bring back that very booklet, with no key but `m`.
14. No booklet has me buy more of a fabric than it did before squares were cut from leftovers.
15. A booklet with nothing from a leftover is just as it was before then, byte for byte.
16. On a terminal with 16 colors, no two fabrics of a recipe look alike, and each keeps its color wherever I roam.
17. The same keys take me to the same place and save the same files, however fast I type them and however long a search takes, unless I stop the program.
18. When I'm told that there's no copy, or no new one, within 256 squares, that's true, whichever way a copy is turned.

## Other rules that a user would notice
- A copy matches by what would be sewn: the same fabric in the same shape. Which way a plain square faces doesn't count, and two triangles of one fabric match a square of it. So two copies may divide differently when you zoom in.
- A mirror image isn't a copy.
- A copy never overlaps the frame. Pressing `f` again also skips whatever overlaps an earlier copy, until the frame is moved, zoomed or resized, or you turn to another recipe. The next `f` then starts afresh, and `b` can't go back past it.
- A frame that's put back just as it was before the next `f` counts as not moved.
- The search tries every position whose address or top left is within 256 squares of the frame's in each direction, and takes the one whose center is nearest. A tie goes to the fewest turns. If there's no copy there, it looks further, but only for copies that were divided from the same larger patches, so that one may not be the nearest. It can come back with nothing.
- Ctrl-C gives the keys before it a quarter of a second to take effect. Then it stops any search, and drops the keys that were waiting for it. Ctrl-Z waits its turn, like any other key.
- There are no Alt keys. A terminal sends Alt and a letter as Esc and that letter, and they count as those two keys.
- When a copy is turned on its side, the frame's width and height swap. The distances in its notice are the change in the address.
- A quilt is blank when it's one fabric at every place on every level. Its notice comes each time that you open or turn to the recipe, and lasts until the next key. The recipe isn't refused, and `--print` says nothing of it.
- The frame starts at 8 by 8, or as `--frame` says, just as if it had been resized by keys. It follows whole squares, and keeps its number of squares in a zoom. It can grow past the screen's edges.
- Each side of the frame is from 1 to 500 squares. `w`, `t` and `v` stop at 500, and `--frame` refuses anything else, even with `--print`.
- Each recipe remembers its place and frame until the program ends. Nothing but charts and booklets is saved, so an invented recipe is kept by its number or by one of those.
- A number has to keep giving the same invented recipe, so the inventor's random draws, its critic and its palettes mustn't change.
- An address on a chart has to keep showing the same patches, so the way that `Quilt.new` chooses its spine mustn't change.
- `--at` takes levels up to 10^18 either way. You can zoom past that, but a chart or a booklet from there can't be reopened.
- Every chart, even one of 8 by 8, gives `--frame` and then `--at`, together. Only the address may go on over several lines, which have to be joined.
- A chart is one page, however large its frame. A name that's too long for its place is set in smaller type.
- There's one size of square for all recipes and levels, and a chart doesn't depend on it. `>` and `<` say the size even when it's at a limit and doesn't change.
- `--square` takes digits and a decimal point, so 3.50 is 3.5. It refuses anything else, such as a sign or an exponent, even with `--print`.
- Booklets are numbered apart from charts.
- In a booklet, fabrics go in the recipe's order, and those that aren't in the frame are only in the recipe.
- Sections are numbered row by row from the top left. Each fits on one sheet, with letters of at least 9 points and the whole frame's row and column numbers. If its lists wouldn't fit there with the fabrics' names, they give just the letters.
- In a booklet, a long table goes on to the next page, and a long name or address to the next line.
- Units are paired over the whole quilt and not section by section, so a pair of fabrics has at most one spare.
- A fabric's strips of both sizes are one purchase, so its 10% and its rounding come once.
- A fabric's last strip of plain squares is left out if it's for three or fewer, and they all fit in the leftover of that fabric's last strip for units. An exact fit counts, and if the leftover is too short, the strip stays. For four or more it stays even if they'd fit, and rule 11 counts it as needed.
- Every strip but the last of its size is cut into as many squares as it gives. The ends of those strips are never used, even if a plain square would fit.
- The seams that join the backing's widths come out of its extra 8 inches.
- Saving goes ahead on a disk with no exclusive rename, with the risk that README.md warns of.
- The counts on the screen take one line, and end in an ellipsis if they don't fit. A recipe or a list of keys that's too tall for the screen scrolls with Page Up and Page Down.
- Fabrics match by their letter, even if a recipe gives two of them one color.
- A terminal with 256 colors shows each fabric in the nearest that can be told from those of the fabrics before it. One with 16 shows up to eight fabrics in its basic colors. With more fabrics than that, no colors, or NO_COLOR set, they're shades and letters. Charts and booklets always have the recipe's colors.
- The basic colors are taken to be, in order, black 000000, red cc0000, green 008000, yellow cccc00, blue 000080, magenta cc00cc, cyan 00cccc and white ffffff. The closest fabric and color are paired and set aside, again and again, by the sum of the squared differences in red, green and blue. A tie goes to the earlier fabric, and then the earlier color. All of the recipe's fabrics take part, in view or not.
- It exits with 2 for a wrong option or recipe, 1 if there's no terminal, and 130 after Ctrl-C.
