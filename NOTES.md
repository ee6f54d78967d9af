# Notes

## Open questions
- **Does a copy have to match in what can't be seen?** The spec says "patch for patch, allowing for turns". Here two patches match when they'd be sewn alike: the same fabric in the same shape. Which way a plain square faces doesn't count, and two triangles of one fabric match a square of it. So two copies always make the same chart, but may divide differently when you zoom in.
- **Is a mirror image a copy?** The spec allows only for turns, so here it isn't.

## Rules that must always hold
1. A place in the quilt looks the same by whatever route I reach it.
2. I never come to an edge or a smallest piece, and every patch divides as the recipe says.
3. The pieces on my chart cover the frame exactly, with no gap or overlap, in the fabrics that I saw.
4. Two matching triangles in one square are a single piece.
5. The count for each fabric is what I have to cut.
6. A copy that's reported is somewhere else, and matches patch for patch, allowing for turns.
7. Saving a chart never replaces a file that I already have.
