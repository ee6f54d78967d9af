// What f and b do, as the user sees it. copies.tests has the search itself.
import ./app { App }
import ./book
import ./notation
import ./place { Area, Place }
import ./samples { lone_square }
import ./sessions { Sight, inside_border, picture_after, play, sample_app, screen_after }

// Going to a copy

test "f goes to a copy, which takes the same pieces, and b comes back" {
  start = each("", "Ljw", "+++TT")
  (before, after) = (screen_after(start).lines(), screen_after(start + "f").lines())
  expect after[23].starts_with(" Copy 1 is ") and after[22] == before[22] and after[0] != before[0]
  expect picture_after(start + "fb") == picture_after(start)
  expect picture_after(start + "ff+lbb") == picture_after(start)
}

// After a turn to the right, the left column read upward is the top row, and each left side is on
// top.
fn turned_right(sight: Sight) -> Sight {
  List.filled_by(sight[0].size, x => sight.reversed().map(row => row[x][3..] + row[x][..3]))
}

// Returns what a notice such as "Copy 1 is 2 west and 9 south, turned right." tells the user.
fn told(notice: Str) -> (Int, Int, Int) {
  words = notice.split_in(ascii_set(" ,.")).list()
  var east = 0, south = 0, turns = 0
  for i, word in words {
    distance = words[max(i - 1, 0)].to_int() else 0
    match word {
      "east" => east = distance
      "west" => east = -distance
      "south" => south = distance
      "north" => south = -distance
      "right" => turns = 1
      "halfway" => turns = 2
      "left" => turns = 3
      else => {}
    }
  }

  (east, south, turns)
}

test "a copy is as far away as the notice says, and is turned as it says" {
  set_time_limit(120s)
  var turns_seen = Set<Int>()
  for seed in 0..8 {
    var app = sample_app(seed, 3, 2)
    var sight = inside_border(play(edit app, "]]", (72, 32)))
    for _ in 0..4 {
      from = app.finder.center
      screen = play(edit app, "f", (72, 32))
      (east, south, turns) = told(screen.text().lines()[31])
      expect app.finder.center == from.moved(east, south)
      for _ in 0..turns { sight = turned_right(sight) }
      expect inside_border(screen) == sight
      turns_seen.add(turns)
    }
  }

  expect turns_seen.size == 4
}

test "following the notice with the arrows leads to a copy that's turned on its side" {
  var app = App.new(book.recipes(), Place.new(0, 60, 5))
  app.resize_frame(12, 2)
  shown = play(edit app, "f").text().lines()
  expect shown[0].contains("frame 2×12 (6×36 in)  level 0 at 37, 10")
  expect shown[23].contains("Copy 1 is 23 west and 5 south, turned left.")
}

test "f finds a copy on its side whose address is within 256 squares, though its top left isn't" {
  set_time_limit(120s)
  recipe = notation.parse("""
    fabric a red Red
    fabric b white White
    square a = a2 a/b b b
    triangle a = b\\a b b
    square b = b b1 b b
    triangle b = b b b
    """)
  var app = App.new([recipe], Place.new(0, 94, -60))
  app.resize_frame(12, 144)
  expect play(edit app, "f").text().lines()[23].trim()
    == "Copy 1 is 70 west and 46 south, turned halfway. Press b to go back."
  shown = play(edit app, "f").text().lines()
  expect shown[23].trim() == "Copy 2 is 212 west and 134 south, turned right. Press b to go back."
  expect shown[0].contains("frame 144×12 ") and shown[0].contains("level 0 at -188, 120")

  // No new copy is within 256 squares of that one, so the next comes from the looser search.
  further = play(edit app, "f").text().lines()
  expect further[23].trim()
    == "Copy 3 is 562 west and 358 south, turned halfway. Press b to go back."
  expect further[0].contains("frame 144×12 ") and further[0].contains("level 0 at -750, 478")
}

// Going on to the next, and going back

test "pressing f again never returns to an earlier copy, until the frame is moved" {
  headings = [0, 1, 2, 3, 4].map(count => Text(screen_after("f".repeat(count)).lines()[0]))
  expect Set.of(headings).size == 5
  expect screen_after("fff").contains("Copy 3 is") and screen_after("ff+f").contains("Copy 1 is")
}

test "f doesn't repeat itself far from home, where an address doesn't fit in an Int" {
  set_time_limit(120s)
  far = each("100000000000000000000", "-100000000000000000000")
  address = each("70,{far},0", "70,0,{far}", "70,{far},{far}")
  var app = App.new(book.recipes(), Place.read(address) else panic("it's an address"))
  var covered = Set<Text>()
  for count in 0..=4 {
    if count > 0 {
      expect play(edit app, "f").text().contains("Copy {count} is")
    }

    covered.extend(List.filled_by(64, i => "{app.finder.frame().top_left.moved(i % 8, i / 8)}"))
  }

  expect covered.size == 5 * 64
}

test "a frame that's put back before the next f counts as not moved" {
  var app = App.new(book.recipes())
  shown = play(edit app, each("flhf", "fwWf")).text().lines()
  expect shown[23].trim() == "Copy 2 is 48 north. Press b to go back."
  expect shown[0].contains("level 0 at 35, -29")
}

test "f starts afresh once the frame is moved, and b can't go back past that" {
  var app = App.new(book.recipes())
  found = play(edit app, "flf").text().lines()
  expect found[23].trim() == "Copy 1 is 15 east and 15 north, turned right. Press b to go back."
  expect found[0].contains("level 0 at 51, 4")
  expect play(edit app, "b").text().lines()[0].contains("level 0 at 36, 19")
  stuck = play(edit app, "b").text().lines()
  expect stuck[0].contains("level 0 at 36, 19")
  expect stuck[23].trim() == "There's no earlier copy to go back to."
}

test "f after b goes on from there, and f shows a hidden frame" {
  expect picture_after("fffbbf") == picture_after("ff")
  expect picture_after(" f") == picture_after("f")
}

test "b says so when there's nowhere to go" {
  expect screen_after(each("b", "fbb", "fnb")).contains("There's no earlier copy")
}

// When there's no copy

test "f says so if there's no copy, and stays where it is" {
  var app = App.new([lone_square().recipe], Place.new(0, 0, 0))
  app.find_copy()
  expect app.notice == "There's no copy within 256 squares."
    and app.finder.center == Place.new(0, 0, 0)
}

test "a long frame round a level's one red square has no copy, though it matches on its side" {
  set_time_limit(120s)
  var app = App.new([lone_square().recipe], Place.new(0, 0, 0))
  app.resize_frame(4, 8)
  shown = play(edit app, "f").text().lines()
  expect shown[22].contains(" 1 Red") and shown[23].trim() == "There's no copy within 256 squares."
  expect shown[0].contains("frame 4×8 ") and shown[0].contains("level 0 at 0, 0")
}

test "f says so when every copy has been seen, and b still goes back" {
  // Each level has one red square, one green, and two blue ones.
  pair = """
    fabric a red Red
    fabric b white Background
    fabric c green Green
    fabric d blue Blue
    square a = a2 c b b
    square b = b b b b
    square c = d b b d
    square d = b b b b
    triangle a = b b b
    triangle b = b b b
    triangle c = b b b
    triangle d = b b b
    """
  var app = App.new([notation.parse(pair)])
  blue = app.quilt.cells(Area { top_left: Place.new(0, -8, -8), width: 16, height: 16 }).rows
      .flat_map(row => row)
      .find_where(cell => cell.fabric_on(:top) == 3)
    else panic("there's no blue")
  start = Place.new(0, blue % 16 - 8, blue / 16 - 8)
  app.finder.reframe(Area { top_left: start, width: 1, height: 1 })
  expect play(edit app, "f").text().contains("Copy 1 is")
  other = app.finder.center
  expect play(edit app, "f").text().contains("There's no new copy") and app.finder.center == other
  _ = play(edit app, "b")
  expect app.finder.center == start
}
