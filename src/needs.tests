import ./grid { Grid }
import ./patch { Patch }

fn section_of(cells: List<Cell>) -> Section {
  Section { left: 0, top: 0, grid: Grid { width: cells.size, height: 1, rows: [cells] } }
}

const red = Patch { fabric: 0 }
const white = Patch { fabric: 1 }
const blue = Patch { fabric: 2 }

test "a unit counts whichever way it faces, and pairs are in the recipe's order" {
  section = section_of([
    :rising(blue, white),
    :rising(red, blue),
    :rising(blue, red),
    :falling(red, blue),
    :falling(blue, red.mirrored_if(true)),
  ])
  expect pairs([section], 3)
    == [Pair { first: 0, second: 2, units: 4 }, Pair { first: 1, second: 2, units: 1 }]
}

test "two triangles of one fabric are a plain square, and no unit" {
  section = section_of([:rising(red, red.mirrored_if(true)), :square(red, 1), :square(blue, 0)])
  expect pairs([section], 3).is_empty()
  expect List.filled_by(3, fabric => plain_squares([section], Fabric(fabric))) == [2, 0, 1]
}

test "one section's spare unit goes into another" {
  odd = section_of([:rising(red, white)])
  expect pairs([odd, odd], 2).map(pair => (pair.batches(), pair.spare())) == [(1, 0)]
  expect pairs([odd, odd, odd], 2).map(pair => (pair.batches(), pair.spare())) == [(2, 1)]
}
