# The Endless Quilt

The Endless Quilt is a terminal program for finding a patchwork pattern to sew. It shows a quilt that has no edge, in which every patch is made of smaller patches forever. A short recipe says how each square or triangle divides, and the program comes with six recipes and can invent more.

You roam the quilt with a frame, and zoom in on stars and pinwheels that nobody planned. When you like what's framed, you can find another copy of it nearby. You can also save it as a chart of its pieces, or as a booklet to shop, cut and sew from.

## Your first chart and booklet

In this folder, build the program and start it:

    stet build -o quilt
    ./quilt

It opens the recipe Evening Star, with a frame of 8 by 8 squares in the middle of the picture. The top line gives the frame's address, which is its level of zoom, its column and its row. Under the picture are the pieces that it would take to sew, and then the main keys. On a color terminal that's 80 columns wide, those three lines say:

    Evening Star                            frame 8×8 (24×24 in)  level 0 at 51, 3
    112 pieces: ██ 16 Indigo  ██ 48 Muslin  ██ 48 Cheddar
    arrows roam  +/- zoom  f find  s chart  m booklet  i invent  ? keys  q quit

Press `f` to find a copy of what's framed. The frame goes to `level 0 at 35, 19`, and the last line says:

    Copy 1 is 16 west and 16 south. Press b to go back.

Press `s` to save that copy as a chart, and then `m` to make it into a booklet. The last line says these in turn:

    Saved the chart as quilt-1.svg.
    Saved the booklet as quilt-1.html.

Press `q` to quit. Both files are in this folder, and you can open them in a browser to print them. The booklet has you buy ⅛ yard of Indigo, ⅜ of Muslin and ½ of Cheddar for the top.

## Keys and options

| Key | What it does |
|-|-|
| arrows, or `h` `j` `k` `l` | Roam by one square, or by eight with Shift |
| `+` `-` | Zoom in, so that every patch divides, or out |
| `]` `[` | Draw the same patches larger or smaller |
| `o` | Go home |
| `w` `W`, `t` `T` | Make the frame wider or narrower, taller or shorter, up to 500 squares each way |
| `>` `<` | Make each square finish ¼ inch larger or smaller, from 1 to 12 inches. The top line gives the quilt's size |
| `v`, space | Frame the whole view, up to that limit, and hide or show the frame |
| `f`, `b` | Find another copy of what's framed, and go back |
| `s` | Save what's framed as a chart |
| `m` | Make what's framed into a booklet to shop, cut and sew from |
| `n` `p`, `i`, `r` | Turn to the next or previous recipe, invent one, and read this one |
| `?`, `q` | List the keys, and quit |

Options choose where the program starts:

    ./quilt --invent 2027          # starts with an invented recipe, by its number
    ./quilt --at 3,534,30          # starts at an address: level, column and row
    ./quilt --frame 30x36          # starts with a frame 30 squares wide and 36 tall
    ./quilt --square 2.5           # starts with squares that finish at 2½ inches, in place of 3
    ./quilt --print > ours.txt     # writes a recipe out, for you to change
    ./quilt ours.txt               # opens your own

`--at` takes levels up to 10^18 either way. You can zoom past that, but a chart or a booklet from beyond it can't be reopened.

Finding a copy of a large frame can take seconds, and the last line then says `Searching for a copy…`. Keys that you type meanwhile take effect afterward, in order. Ctrl-C ends the program without waiting.

The quilt looks best in a large terminal with full color. On one with 16 colors, they're only roughly the recipe's. Each of up to eight fabrics gets a basic color of its own, so one of two similar fabrics may look quite different. Check the chart before you sew.

## Saving a chart

Charts are saved in the working folder as quilt-1.svg, quilt-2.svg and so on. A chart shows every piece with its fabric's letter, and how many squares and triangles to cut of each fabric. It also gives the recipe and the options that bring back that very chart, such as `--frame=30x36 --at=0,51,3`.

A chart is one page, so a large one prints small: at 38 squares across, its letters are about 3 points. For a large frame, make a booklet.

## Making a booklet

Choose how large a square finishes with `>` and `<`, or with `--square`, which takes a decimal from 1 to 12 in steps of 0.25. Then press `m`, for a quilt of up to 144 inches each way. The booklet is one web page, saved in the working folder as quilt-1.html, quilt-2.html and so on. Open it in a browser, and print it on Letter or A4. It has:

1. **A cover,** with the whole quilt and its sections.
2. **A shopping list,** in yards of each fabric in the frame, of backing and of binding.
3. **The cutting:** how many strips and squares of each fabric and size, and any plain squares to trim from a leftover.
4. **The units:** how many each pair of fabrics needs, any spare, and how to sew them.
5. **A sheet for each section** of 12 by 12 squares, with its pieces and what to gather for it. The sections at the right and bottom take what's left.
6. **The way back:** the recipe, and options such as `--square=1.75 --frame=2x12 --at=0,37,10`, which bring back that very booklet with no key but `m`.

Its sums are for ¼ inch seams, and fabric that's 40 inches wide:

- A plain square is cut ½ inch larger than it finishes.
- A unit is a square with triangles of two fabrics, whichever way it faces. One square of each fabric, cut ⅞ inch larger, makes two, so an odd count leaves one spare.
- Each cut size comes from its own strips, which are as wide as that size and 40 inches long. Only whole squares count.
- If a fabric has units too, and its last strip of plain squares would be for three or fewer, that strip is left out and you don't buy it. Those squares are trimmed from the leftover of the fabric's last strip for units, and the cutting lists them as `Plain, from the leftover`. If that leftover is too short for all of them, the strip stays.
- Backing is 8 inches wider and 8 taller than the quilt, from whole widths, laid whichever way takes less.
- Binding strips are 2½ inches wide, and each gives 37½ inches once joined. There's enough for the perimeter plus 10 inches.
- Each purchase has 10% added, and is then rounded up to ⅛ yard.

## Writing a recipe

    # A line like this one is a comment.
    name Two Tones
    fabric a #1f3a5f Indigo
    fabric b #f3ead7 Muslin
    square a = a/b b\a a\b b/a
    triangle a = a a a'
    square b = a\b b/a a/b b\a
    triangle b = b/a b b'

Each fabric has a letter, a color, a name, and two rules.

- A **square** divides into four cells: top left, top right, bottom left and bottom right.
- A **triangle** is taken with its right angle at the top left. It divides into the cell in that corner, the small triangle at the top right, and the one at the bottom left.
- A **cell** is a square, such as `a`, or two triangles on either side of a seam, such as `a/b` or `a\b`.
- `'` after any letter mirrors that patch, across the line from its top left to its bottom right. A square may then take 1, 2 or 3 quarter turns clockwise, as in `a1` or `a'3`. A triangle is turned by where it lies. Turns and mirrors show when the patch divides in its turn.

### If your quilt is blank

A quilt is blank when it's one fabric at every place on every level. If a recipe with several fabrics makes one, the last line says so when you open it. This one is all White:

    fabric a #cc2222 Red
    fabric b #ffffff White
    square a = a b b b
    triangle a = b b b
    square b = b b b b
    triangle b = b b b

The quilt has no edge because it grows outward around one patch, to the top left and to the bottom right by turns. So a motif has to last along a diagonal: in one corner of a cell, then in the opposite corner of that corner, and so on forever. Here a red square has red at its top left, but that smaller square has White at its bottom right, and White only ever divides into White. When every diagonal of every cell ends in one such plain background, the quilt is blank.

Any one of these changes avoids it:

- Keep the motif at both ends of a diagonal: `square a = a b b a`.
- Give it a half turn, so that it changes corners each time: `square a = a2 b b b`. That leaves just one red square on each level, so most views are still white.
- Let the background divide into some of the motif: `square b = b b a b`.

## How sure it is

Some rules are proved for every input, a few are checked, and the rest are only tested. The proofs are about the patches, pieces and numbers that the program works out, and not about how they're shown or printed. To run the proofs and the tests, use `stet prove --thorough` and `stet test --thorough --scripts`.

### Proved

These hold for every recipe, place and frame:

- A place's patches depend only on the recipe and its address, whichever view it's part of.
- Zooming out by one level and back in, or in and back out, returns to the same address.
- There's no edge and no smallest piece: working out an area always ends, and never crashes unless memory runs out or the level goes below -2^63. Setting up a recipe's quilt always ends too.
- On every level, each patch divides as the recipe says. If it's turned or mirrored, its smaller patches are turned or mirrored with it. Turns go clockwise, and the mirror runs from the top left to the bottom right.
- Opening or turning to a recipe with several fabrics gives a notice if its quilt is blank, and no other recipe gives one.
- A frame's pieces cover it with no gap, no overlap and nothing outside, each in the quilt's fabric. A square that's all one fabric is one piece.
- A fabric's count has one square for each of the frame's squares that it fills, and one triangle for each that it half fills.

These hold when you find a copy:

- `f` never misses a copy within 256 squares each way, from address to address, however it's turned, unless that copy overlaps the frame or an earlier copy. It goes to the nearest of those, center to center, or to a nearer one.
- Pressing `f` again never goes to a copy that overlaps an earlier one that it remembers.
- The distances that `f` works out lead from your address to the copy's.
- The comparison in the check below accepts every true copy and nothing else, and `f` moves the frame nowhere but onto a copy that has passed that check.

These hold for a booklet's sections and sums:

- Each square of the frame is in exactly one section, just as it is in the frame, and the sections have nothing else.
- Each pair of fabrics gets the units that the sections need, with at most one spare.
- Each fabric gets exactly the squares for its units and its plain squares, at the cut sizes above.
- A fabric's last plain strip is left out if it's for three squares or fewer and they all fit in the leftover, and never otherwise. The units still get all their squares.
- All other squares come from the fewest strips of their size.
- You buy the length of a fabric's strips plus 10%, rounded up to ⅛ yard. That's never more than if the leftover weren't used.
- The backing and the binding are the least that meet the rules above. The backing is measured before its widths are joined, so those seams come out of its extra 8 inches.

### Checked

- **A copy is checked on every call.** Before `f` goes to a copy, it checks that the copy matches the frame patch for patch, perhaps turned, and doesn't overlap it. If that check failed, the frame would stay put, and the last line would say that a bug stopped the change. The program would carry on, and `q` would print the details and exit with 0.
- **Saving is checked by the compiler.** The program's only way to write a file is to create a new one, so it never replaces one. That relies on the disk. On one with no hard links and no exclusive rename, such as some shared folders, a file that another program creates at that very moment could still be replaced.

### Only tested

- **The screen.** Its colors, counts and swatches are compared with the chart's, and a copy's picture with the distance and turn in its notice. After a random route, it has to show what a fresh start at that address does.
- **Longer routes.** Tests retrace random moves and zooms, which have to lead back to their start.
- **The rest of the search.** Tests check which of two equally near copies `f` takes, and that it remembers the right earlier ones. They also try the search beyond 256 squares, which can miss a copy.
- **Typing during a search.** Random keys have to give the same screen and files at any pace, with quick searches and slow ones. A script checks that the built program says that it's searching, and ends at Ctrl-C, within a second.
- **The chart.** Tests read it back with its positions on the page, and check each piece's color and letter, the numbers under each heading, the swatches, that it fits the page, and that its recipe and options lead back to the same chart. They estimate the width of text, and use no real font.
- **The booklet.** Tests read it back, and buy, cut and pair as it says, at every size of square. They check that its sums start from your frame, your size of square and all of your recipe's fabrics, and they check the size of its sections and the order of everything in it. Its instructions for the leftover have to be there whenever a square comes from one. Tests also compare its sections with the chart, measure their letters, and check that its recipe and options lead back to the same bytes. That the cover's picture and a section's sheet fit the paper is worked out from their sizes, with an estimate for text. No test opens it in a browser.
- **Saving.** Tests have several members save at once, and make the disk or the power fail.
- **What stays the same from one version to the next.** Tests pin the recipes that 11 numbers give, the scores that choose them, what addresses show in about 200 recipes, and the bytes of four booklets that take nothing from a leftover.
- **Terminals with fewer colors.** With 16, tests draw recipes, and check that each fabric has a color of its own, and misses a nearer one only if a fabric that's at least as close has it. With 256, they check that fabrics of different colors stay different.
- **Recipes.** Tests read, write and invent them, and set up their quilts, which mustn't crash. They check that a plain background doesn't make a quilt blank where that can be helped ("If your quilt is blank" says where it can't).
- **Everything else.** It's only tested that the keys and options do what this page says, and that nothing else crashes.
