# Notes

## Open questions
- **Does a copy have to match in what can't be seen?** The spec says "patch for patch, allowing for turns". Here two patches match when they'd be sewn alike: the same fabric in the same shape. Which way a plain square faces doesn't count, and two triangles of one fabric match a square of it. So two copies always make the same chart, but may divide differently when you zoom in.
- **Is a mirror image a copy?** The spec allows only for turns, so here it isn't.
- **Should a recipe that makes a blank quilt be refused?** With a background that only divides into itself, a motif has to last along a diagonal, through one corner of a cell and then the opposite corner of the next, forever. One that doesn't, such as `square a = a b b b`, gives plain background with no warning. The alternative is to say so, or to refuse it.
- **Should a chart's address bring back its frame?** It brings back the center, with a frame of 8 by 8, and the chart says what size to make that. The alternative is another option on each chart.
- **Should a large chart be split over several pages?** It's shrunk to one, so at 38 squares across its letters print at about 3 points.
- **Should levels be of any size, as columns and rows are?** `--at` takes a level of up to 10^18 either way. If you start at that limit and zoom past it, the address on a chart from there is refused.
- **Should saving be refused on a disk that can't promise a free name?** It saves there, with the small risk that README.md describes. Refusing would rule out some shared folders.
- **Should any move make `f` forget the copies that it has shown?** Here, putting the frame back just as it was before the next `f` counts as not moving it.

## Rules that must always hold
1. A place in the quilt looks the same by whatever route I reach it.
2. I never come to an edge or a smallest piece, and every patch divides as the recipe says.
3. The pieces on my chart cover the frame exactly, with no gap or overlap, in the fabrics that I saw.
4. Two matching triangles in one square are a single piece.
5. The count for each fabric is what I have to cut.
6. A copy that's reported is somewhere else, and matches patch for patch, allowing for turns.
7. Saving a chart never replaces a file that I already have.

## Other rules that a user would notice
- A copy never overlaps the frame. Pressing `f` again also skips whatever overlaps an earlier copy, until the frame is moved, zoomed or resized. The next `f` then starts afresh, and `b` can't go back past it.
- The search tries every position whose top left is within 256 squares of the frame's in each direction, and takes the nearest. If there's none, it looks further, but only for copies that were divided from the same larger patches, so that one may not be the nearest. It can come back with nothing.
- When a copy is turned on its side, the frame's width and height swap. The distances in its notice are from center to center, so they're the change in the address.
- The frame starts at 8 by 8, follows whole squares, and keeps its number of squares in a zoom. It can grow past the screen's edges.
- Each recipe remembers its place and frame until the program ends. Nothing but charts is saved, so an invented recipe is kept by its number or by a chart.
- A number has to keep giving the same invented recipe, so the inventor's random draws, its critic and its palettes mustn't change.
- An address on a chart has to keep showing the same patches, so the way that `Quilt.new` chooses its spine mustn't change for any quilt that isn't blank.
- On a chart, a name that's too long for its place is set in smaller type. A long address goes on over several lines, which have to be joined.
- The counts on the screen take one line, and end in an ellipsis if they don't fit. A recipe or a list of keys that's too tall for the screen scrolls with Page Up and Page Down.
- Fabrics match by their letter, even if a recipe gives two of them one color.
- A terminal with 256 colors shows each fabric in the nearest that can be told from those of the fabrics before it. One with 16 shows up to eight fabrics in its basic colors. With more fabrics than that, no colors, or NO_COLOR set, they're shades and letters. Charts always have the recipe's colors.
- It exits with 2 for a wrong option or recipe, 1 if there's no terminal, and 130 after Ctrl-C.
