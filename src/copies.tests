import random
import ./book
import ./notation
import ./place { Place }
import ./samples { all_red, any_quilt, evening_star, lone_square }

type Small = Int where 1 <= it <= 5

// A plain model. Each cell is the fabrics of its top, right, bottom and left.
type Picture = List<List<[u8; 4]>>

fn picture(quilt: Quilt, area: Area) -> Picture {
  quilt.cells(area).rows.map(row => row.map(cell => {
    [cell.fabric_on(:top), cell.fabric_on(:right), cell.fabric_on(:bottom), cell.fabric_on(:left)]
  }))
}

// After a quarter turn, the left column read upward is the top row, and each left side is on top.
fn turned(rows: Picture, turns: Int) -> Picture {
  if turns == 0 { return rows }
  once = List.filled_by(rows[0].size, x => rows.reversed()
    .map(row => [row[x][3], row[x][0], row[x][1], row[x][2]]))
  turned(once, turns - 1)
}

fn area_at(x: Int, y: Int, width: Span, height: Span) -> Area {
  Area { top_left: Place.new(0, x, y), width, height }
}

test "a copy matches, and the model knows of none that's nearer" {
  set_time_limit(120s)
  seed = each(0..12)

  // A long frame's center moves furthest from its top left when it's turned.
  (width, height) = each((1 + seed % 3, 1 + seed % 4), (1, 6), (7, 1))
  quilt = each(any_quilt(seed), Quilt.new(book.recipes()[seed % 6]))
  frame = area_at(seed * 37, -seed, width, height)
  found = find(quilt, frame, []) else panic("there's no copy")
  expect found.area.center() == frame.center().moved(found.east, found.south)
  expect picture(quilt, found.area) == turned(picture(quilt, frame), found.turns)

  rect = Rect.from(frame, found.area) else panic("it isn't nearby")
  distance = (2 * rect.x + rect.width - width).pow(2) + (2 * rect.y + rect.height - height).pow(2)
  for turns in 0..4 {
    motif = turned(picture(quilt, frame), turns)
    (across, down) = (motif[0].size, motif.size)
    for x in -12..=12 {
      for y in -12..=12 {
        is_apart = x >= width or x <= -across or y >= height or y <= -down
        if is_apart and picture(quilt, area_at(seed * 37 + x, y - seed, across, down)) == motif {
          expect (2 * x + across - width).pow(2) + (2 * y + down - height).pow(2) >= distance
        }
      }
    }
  }
}

test "a motif that's larger than the reach is found from the levels before" {
  set_time_limit(120s)
  (quilt, frame) = (evening_star(), area_at(each(5, -1000, 77), 41, 300, 270))
  found = find(quilt, frame, []) else panic("there's no copy")
  expect max(found.east.abs(), found.south.abs()) > reach
  expect picture(quilt, found.area) == turned(picture(quilt, frame), found.turns)
}

test "each recipe in the book has a copy of a block, and of a screenful" {
  set_time_limit(120s)
  quilt = Quilt.new(book.recipes()[each(0..6)])
  frame = each(area_at(-4, -4, 8, 8), area_at(70_001, -313, 7, 10), area_at(-900, 4_090, 61, 30))
  found = find(quilt, frame, []) else panic("there's no copy")
  expect picture(quilt, found.area) == turned(picture(quilt, frame), found.turns)
}

test "a mirror image isn't a copy" {
  quilt = evening_star()
  frame = Area { top_left: quilt.home().moved(-2, -2), width: 4, height: 4 }
  mirrored = picture(quilt, frame)
    .map(row => row.reversed().map(cell => [cell[0], cell[3], cell[2], cell[1]]))
  around = picture(quilt, area_at(0, 0, 200, 200))
  spot = position_of(around, mirrored) else panic("the sample has no mirror image")
  expect not matches(quilt, frame, area_at(spot.0, spot.1, 4, 4), each(0..4))
}

fn position_of(rows: Picture, motif: Picture) -> (Int, Int)? {
  for y in 0..=rows.size - motif.size {
    for x in 0..=rows[0].size - motif[0].size {
      if rows[y..y + motif.size].map(row => copy row[x..x + motif[0].size]) == motif {
        return (x, y)
      }
    }
  }

  none
}

fn places_in(area: Area) -> List<Place> {
  List.filled_by(area.width * area.height, i => area.top_left.moved(i % area.width, i / area.width))
}

test "copies that were seen aren't found again, and nor is one that overlaps them" {
  set_time_limit(120s)
  (quilt, frame) = (each(evening_star(), all_red()), area_at(0, 0, 3, 2))
  var seen = List<Area>()
  for _ in 0..6 {
    found = find(quilt, frame, seen) else panic("there's no copy")
    expect not seen.has(found.area)
    expect not seen.any(
      earlier => places_in(earlier).any(place => places_in(found.area).has(place))
    )
    seen.push(found.area)
  }
}

test "a motif that's one of a kind has no copy, though it matches itself when turned" {
  quilt = lone_square()
  expect picture(quilt, area_at(0, 0, 1, 1)) == [[[0, 0, 0, 0]]]
  expect find(quilt, area_at(-1, -1, 3, 3), []) is none
}

test "the last check accepts just what the model does" (
  seed: Int,
  x: i8,
  width: Small,
  height: Small,
  turns: Turns,
  is_swapped: Bool,
) {
  (quilt, frame) = (any_quilt(seed), area_at(0, 0, width, height))
  other = if is_swapped { area_at(x, 0, height, width) } else { area_at(x, 0, width, height) }
  expect matches(quilt, frame, other, turns)
    == (picture(quilt, other) == turned(picture(quilt, frame), turns))
}

test "of copies that are equally near, one that isn't turned is taken, even if it touches the frame" {
  found = find(all_red(), area_at(0, 0, 2, 2), []) else panic("there's no copy")
  expect found.turns == 0 and found.east.abs() + found.south.abs() == 2
}

// Returns a square that comes again just once in every 256 by 256, and its quilt. The first nine
// fabrics mark the top left of a block as it divides eight times, and the other nine fill the rest.
fn lattice() -> (Quilt, Area) {
  var text = ""
  for i in 0..18 {
    (letter, next) = (Char(u8('a' + i)), Char(u8('a' + i + 1)))
    rest = Char(u8('a' + 10 + i % 9))
    cells = if i % 9 == 8 { "a a a a" } else { "{next} {rest} {rest} {rest}" }
    text.add("fabric {letter} red Red\nsquare {letter} = {cells}\ntriangle {letter} = a a a\n")
  }

  quilt = Quilt.new(notation.parse(text))
  var place = Place.new(0, 0, 0)
  while picture(quilt, Area { top_left: place, width: 1, height: 1 })[0][0][0] != 8 {
    place = place.child(:top_left)
  }

  (quilt, Area { top_left: place, width: 1, height: 1 })
}

// All of this quilt's fabrics are red, so this also shows that they match by letter and not by
// color.
test "the search reaches 256 squares each way on the frame's own level" {
  set_time_limit(120s)
  (quilt, frame) = lattice()
  cover = Cover.of(frame)
  var taken: List<Rect> = [Rect.of(frame)]
  for _ in 0..8 {
    candidate = nearest(quilt, cover, taken) else panic("there's no copy")
    taken.push(candidate.rect)
  }

  offsets = taken.map(rect => (rect.x, rect.y))
  expect offsets[1..5].sorted() == [(-256, 0), (0, -256), (0, 256), (256, 0)]
  expect offsets[5..].sorted() == [(-256, -256), (-256, 256), (256, -256), (256, 256)]

  // Once those have been seen, it looks further.
  seen = offsets[1..].map(((x, y)) => Area { ..frame, top_left: frame.top_left.moved(x, y) })
  further = find(quilt, frame, seen) else panic("there's no copy")
  expect further.east.abs() + further.south.abs() == 512
}

// A slip here would make `find` panic, and only for a motif that has no copy close by.
test "what's found from the levels before is a copy, however it's turned" {
  set_time_limit(120s)
  var turns_seen = Set<Int>()
  for seed in 0..12 {
    (quilt, frame) = (any_quilt(seed), area_at(seed * 37, -seed, 3 + seed % 3, 2 + seed % 5))
    var cover = Cover.of(frame)
    for _ in 0..=seed % 2 { cover = cover.parent() }
    candidate = nearest(quilt, cover, [Rect.of(frame)]) else panic("there's no copy")
    (rect, turns) = (candidate.rect, candidate.turns)
    found = area_at(seed * 37 + rect.x, rect.y - seed, rect.width, rect.height)
    expect picture(quilt, found) == turned(picture(quilt, frame), turns)
    turns_seen.add(turns)
  }

  expect turns_seen.size == 4
}

// Returns a quilt, and where its level 0 has its only two squares of fabric s. Each comes from its
// own chain of fabrics, so the looser search can't get from one to the other.
fn twins(edit rng: random.Rng) -> (Quilt, List<(Int, Int)>) {
  var rules: List<(Char, Text)> = [('a', "a2 b j z"), ('s', "z z z z"), ('z', "z z z z")]
  for chain in ["bcdefghis".char_list(), "jklmnopqs".char_list()] {
    for i in 1..chain.size {
      var cells: List<Text> = ["{chain[i]}", "z", "z", "z"]
      rng.shuffle(edit cells)
      rules.push((chain[i - 1], cells.join(" ")))
    }
  }

  text = rules.map(((x, cells)) => "fabric {x} red Red\nsquare {x} = {cells}\ntriangle {x} = z z z")
  quilt = Quilt.new(notation.parse(text.join("\n")))
  var places = List<(Int, Int)>()
  for y, row in quilt.cells(area_at(-512, -512, 1024, 1024)).rows {
    for x, cell in row {
      if cell.is_all(1) { places.push((x - 512, y - 512)) }
    }
  }

  (quilt, places)
}

// The frame holds one twin, so a copy has to hold the other, in one of just four ways.
test "a copy within 256 squares is never missed, whatever its shape and however it's turned" {
  set_time_limit(120s)
  var rng = random.new(each(0..40))
  (quilt, places) = twins(edit rng)
  [own, twin] = places else panic("there aren't two")
  (long, short) = (rng.between(1, 500), rng.between(1, 9))
  (width, height) = if rng.chance(0.5) { (long, short) } else { (short, long) }
  var x = rng.below(width), y = rng.below(height), across = width, down = height
  corner = (own.0 - x, own.1 - y)
  frame = area_at(corner.0, corner.1, width, height)

  var distances = List<Int>()
  for turns in 0..4 {
    (left, top) = (twin.0 - x - corner.0, twin.1 - y - corner.1)
    (east, south) = (left + across / 2 - width / 2, top + down / 2 - height / 2)
    is_in_reach = max(east.abs(), south.abs()) <= 256 or max(left.abs(), top.abs()) <= 256
    is_apart = left >= width or left <= -across or top >= height or top <= -down
    other = picture(quilt, area_at(twin.0 - x, twin.1 - y, across, down))
    if is_in_reach and is_apart and other == turned(picture(quilt, frame), turns) {
      distances.push((2 * left + across - width).pow(2) + (2 * top + down - height).pow(2))
    }

    (x, y, across, down) = (down - 1 - y, x, down, across)
  }

  if distances.min() is some(least) {
    found = find(quilt, frame, []) else panic("it missed a copy")
    rect = Rect.from(frame, found.area) else panic("it isn't nearby")
    expect least
      == (2 * rect.x + rect.width - width).pow(2) + (2 * rect.y + rect.height - height).pow(2)
  }
}

// The other is 3 east and 6 south, turned left. Its center is just as far, though its address
// isn't.
test "of copies whose centers are equally near, the one with fewer turns is taken" {
  found = find(evening_star(), area_at(236, -96, 5, 2), []) else panic("there's no copy")
  expect (found.east, found.south, found.turns) == (7, -3, 1)
}
