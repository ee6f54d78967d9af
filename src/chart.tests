import big { Integer }
import system { FakeDisk }
import tasks
import ./patch { Side }
import ./place { Place }
import ./samples { any_quilt }

with Fs, Disk, FileInfo, FileControl = FakeDisk.new()

type Small = Int where 1 <= it <= 7

// A polygon that was read back from a chart.
type Drawn { points: List<(Int, Int)>, fill: Text }

fn number(text: Str) -> Int { text.to_int() else panic("{text} isn't a number") }

fn polygons(svg: Str) -> List<Drawn> {
  svg.lines().filter(line => line.starts_with("<polygon")).map(line => {
    quoted = line.split('"').list()
    points = quoted[1].words().map(word => word.split(',').map(part => number(part)))
    Drawn { points: points.map(point => (point[0], point[1])), fill: quoted[3] }
  })
}

// The points go clockwise, so a point is inside if it's to the right of every edge.
fn Drawn.holds(self, x: Int, y: Int) -> Bool {
  for i, from in @points {
    to = @points[(i + 1) % @points.size]
    if (to.0 - from.0) * (y - from.1) <= (to.1 - from.1) * (x - from.0) { return false }
  }

  true
}

test "the chart's polygons cover the frame once, and its table counts them" (
  seed: Int,
  width: Small,
  height: Small,
) {
  quilt = any_quilt(seed)
  var finder = Viewfinder.new(Place.new(3, seed, 9))
  finder.resize(width, height)
  (svg, grid) = (draw(quilt, finder), quilt.cells(finder.frame()))
  drawn = polygons(svg)
  expect drawn.all(
    one => one.points.all(((x, y)) => 0 <= x <= 60 * width and 0 <= y <= 60 * height)
  )

  spots = [(Side.top, 30, 5), (:right, 55, 30), (:bottom, 30, 55), (:left, 5, 30)]
  for y, row in grid.rows {
    for x, cell in row {
      for (side, east, south) in spots {
        fills = drawn.filter(one => one.holds(60 * x + east, 60 * y + south)).map(one => one.fill)
        expect fills == [quilt.recipe.cloth(cell.fabric_on(side)).hex()]
      }
    }
  }

  for cloth in quilt.recipe.cloths {
    line = svg.lines().first_where(text => text.contains(": {cloth.name}<")) else panic("no row")
    own = drawn.filter(one => one.fill == cloth.hex())
    expect line.split('>').filter_map(part => part.cut('<').0.to_int())
      == [own.count(one => one.points.size == 4), own.count(one => one.points.size == 3), own.size]
  }
}

test "a name can't break the chart" {
  recipe = Recipe { ..any_quilt(1).recipe, name: "<Ann & Bo>" }
  expect draw(Quilt.new(recipe), Viewfinder.new(Place.new(0, 0, 0)))
    .contains("&lt;Ann &amp; Bo&gt;")
}

test "saving takes the first name that's free" {
  (quilt, finder) = (any_quilt(1), Viewfinder.new(Place.new(0, 0, 0)))
  io.save("quilt-2.svg", "mine")
  expect save(quilt, finder) == "quilt-1.svg"
  expect save(quilt, finder) == "quilt-3.svg"
  expect io.read_text("quilt-2.svg") == "mine"
    and io.read_text("quilt-3.svg") == draw(quilt, finder)
}

test "members who save in one folder at once each get their own chart" {
  finder = Viewfinder.new(Place.new(0, 0, 0))
  names = tasks.map([1, 2, 3], seed => save(any_quilt(seed), finder))
  for i, name in names {
    expect io.read_text("./{name}") == draw(any_quilt(i + 1), finder)
  }
}

test "the chart says how to come back, however long the address is" {
  (quilt, center) =
    (any_quilt(5), Place { ..Place.new(-2, 0, -9), x: Integer.from_int(14).shl(each(0, 900)) })
  svg = draw(quilt, Viewfinder.new(center))
  small_print = svg.lines().filter(line => line.contains("monospace")).map(line => {
    Text(line.split_in(ascii_set("<>")).list()[2].replace("&#39;", "'"))
  })

  option =
    small_print.find_where(line => line.starts_with("--at=")) else panic("there's no address")
  expect notation.parse(small_print[..option].join("\n")) == quilt.recipe
  expect small_print[option..].join("") == "--at={center}"
}
