# The Endless Quilt

A toy quilt for the terminal. It has no edge, and every patch is made of smaller patches forever. Roam it, zoom in on a star that nobody planned, find that star again nearby, and save it as a chart for sewing.

Build it with `stet build -o quilt`. It looks best in a large terminal with full color.

    ./quilt                        # opens the first of six recipes
    ./quilt --invent 2027          # starts with an invented one, by its number
    ./quilt --at 3,534,30          # starts at an address: level, column and row
    ./quilt --print > ours.txt     # writes a recipe out, for you to change
    ./quilt ours.txt               # opens your own

| Key | What it does |
|-|-|
| arrows, or `h` `j` `k` `l` | Roam by one square, or by eight with Shift |
| `+` `-` | Zoom in, so that every patch divides, or out |
| `]` `[` | Draw the same patches larger or smaller |
| `o` | Go home |
| `w` `W`, `t` `T` | Make the frame wider or narrower, taller or shorter |
| `v`, space | Frame the whole view, and hide or show the frame |
| `f`, `b` | Find another copy of what's framed, and go back |
| `s` | Save what's framed as a chart |
| `n` `p`, `i`, `r` | Turn to the next or previous recipe, invent one, and read this one |
| `?`, `q` | List the keys, and quit |

A chart is saved in the working folder as quilt-1.svg, quilt-2.svg and so on. Open it in a browser to print it. It shows every piece with its fabric's letter, how many squares and triangles to cut of each fabric, and the recipe and address that lead back there.

## Writing a recipe

    # A line like this one is a comment.
    name Two Tones
    fabric a #1f3a5f Indigo
    fabric b #f3ead7 Muslin
    square a = a/b b\a a\b b/a
    triangle a = a a a'
    square b = a\b b/a a/b b\a
    triangle b = b/a b b'

Each fabric has a letter, a color, a name, and two rules.

- A **square** divides into four cells: top left, top right, bottom left and bottom right.
- A **triangle** is taken with its right angle at the top left. It divides into the cell in that corner, the small triangle at the top right, and the one at the bottom left.
- A **cell** is a square, such as `a`, or two triangles on either side of a seam, such as `a/b` or `a\b`.
- `'` after any letter mirrors that patch, across the line from its top left to its bottom right. A square may then take 1, 2 or 3 quarter turns clockwise, as in `a1` or `a'3`. A triangle is turned by where it lies. Turns and mirrors show when the patch divides in its turn.

## How sure it is

Proved, for every recipe, place and frame:

- The patches that are worked out for a place depend only on its recipe and address, whichever view it's part of, and working them out never goes on forever. Zooming out and back in, or in and back out, returns to the same address.
- On every level, each patch divides as the recipe says, and a patch that's turned or mirrored divides into patches that are turned or mirrored with it.
- The pieces that are cut for a frame cover it with no gap, no overlap and nothing outside, each in the quilt's fabric. A square that's all one fabric is one piece. A fabric's squares and triangles add up to its number of pieces.

Checked on every call:

- Before a copy is reported, it's compared with the frame, patch for patch. It's proved that this lets through only a true copy, perhaps turned, that doesn't overlap the frame. That the search finds one, and how near, is only tested.

The compiler checks that saving a chart can only create a new file, and never replaces one.

Only tested: that nothing crashes, that turns and mirrors go the way this page says, painting the screen, what the keys do, drawing the pieces and their counts on the chart, reading and writing recipes, and inventing them.
