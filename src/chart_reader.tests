// Reads a chart as it would be printed, so that tests can ask what's where on the page. It
// also reads the pictures in a booklet.

pub data Point { x: F64, y: F64 }

// A polygon or a rectangle. Its points go clockwise.
pub data Shape { points: List<Point>, fill: Text }

// A piece of text. `at` is on its baseline, at its start, middle or end as `anchor` says.
pub data Label { text: Text, at: Point, anchor: Text, size: F64, font: Text, fill: Text }

// The pieces, and the labels on and around them, make up the diagram. `lines` is all other text.
pub data Printout {
  width: F64 = 0.0,
  height: F64 = 0.0,
  pieces: List<Shape> = [],
  labels: List<Label> = [],
  swatches: List<Shape> = [],
  lines: List<Label> = [],
}

// An element that's open, with the attributes and the transform that it has or inherits.
type Element {
  tag: Text = "",
  attributes: Map<Text, Text> = Map(),
  origin: Point = Point { x: 0.0, y: 0.0 },
  scale: F64 = 1.0,
}

pub fn Printout.read(svg: Str) -> Printout {
  var page = Printout {}, open: List<Element> = [Element {}]
  for part in svg.split('<').list()[1..] {
    (inside, some(after)) = part.cut('>') else panic("a tag isn't finished")
    if inside.strip_prefix("/") is some(tag) {
      expect open.pop()?.tag == some(Text(tag))
      continue
    }

    element = open[open.size - 1].child(inside)
    page.add(element, unescaped(after))
    if not inside.ends_with("/") { open.push(element) }
  }

  expect open.size == 1
  page
}

fn unescaped(text: Str) -> Text {
  text
    .replace("&lt;", "<")
    .replace("&gt;", ">")
    .replace("&#39;", "'")
    .replace("&quot;", "\"")
    .replace("&amp;", "&")
}

fn numbers(text: Str) -> List<F64> {
  text.split_in(ascii_set(" ,")).map(word => word.to_float() else panic("{word} isn't a number"))
}

fn Element.child(self, source: Str) -> Element {
  (tag, rest) = source.cut(' ')
  var child = Element { ..self, tag }
  for pair in (rest else "").split('"').list().chunks(2) {
    [before, value] = pair else continue
    name = before.trim().trim_suffix("=")
    child.attributes[name] = value
    if name == "transform" { child.transform(value) }
  }

  child
}

fn Element.transform(edit self, steps: Str) {
  for step in steps.trim_suffix(")").split(')') {
    (name, some(rest)) = step.trim().cut('(') else panic("{step} isn't a transform")
    arguments = numbers(rest)
    match name {
      "translate" => @origin = @on_page(arguments[0], arguments[1])
      "scale" => @scale *= arguments[0]
      else => panic("{name} isn't a transform that's known here")
    }
  }
}

fn Element.on_page(self, x: F64, y: F64) -> Point {
  Point { x: @origin.x + @scale * x, y: @origin.y + @scale * y }
}

fn Element.number(self, name: Str) -> F64 { numbers(@attributes[name])[0] }

fn Printout.add(edit self, element: Element, text: Str) {
  attributes = element.attributes
  fill = attributes.get("fill") else "black"
  match element.tag {
    "svg" =>
      (@width, @height) = (numbers(attributes["viewBox"])[2], numbers(attributes["viewBox"])[3])
    "polygon" => {
      points =
        numbers(attributes["points"]).chunks(2).map(pair => element.on_page(pair[0], pair[1]))
      @pieces.push(Shape { points, fill })
    }
    "rect" if attributes.has("x") => {
      (left, top) = (element.number("x"), element.number("y"))
      (right, bottom) = (left + element.number("width"), top + element.number("height"))
      corners: List<(F64, F64)> = [(left, top), (right, top), (right, bottom), (left, bottom)]
      @swatches.push(Shape { points: corners.map(((x, y)) => element.on_page(x, y)), fill })
    }
    "text" => {
      label = Label {
        text,
        at: element.on_page(element.number("x"), element.number("y")),
        anchor: attributes.get("text-anchor") else "start",
        size: element.scale * element.number("font-size"),
        font: attributes["font-family"],
        fill,
      }

      if attributes.has("transform") { @labels.push(label) } else { @lines.push(label) }
    }
    else => {}
  }
}

// A point is inside if it's to the right of every edge.
pub fn Shape.holds(self, point: Point) -> Bool {
  for i, from in @points {
    to = @points[(i + 1) % @points.size]
    if (to.x - from.x) * (point.y - from.y) <= (to.y - from.y) * (point.x - from.x) { return false }
  }

  true
}

pub data Bounds { left: F64, top: F64, right: F64, bottom: F64 }

pub fn bounds_of(shapes: [Shape]) -> Bounds {
  points = shapes.flat_map(shape => shape.points)
  var bounds = Bounds {
    left: points[0].x,
    top: points[0].y,
    right: points[0].x,
    bottom: points[0].y,
  }

  for point in points {
    (bounds.left, bounds.right) = (min(bounds.left, point.x), max(bounds.right, point.x))
    (bounds.top, bounds.bottom) = (min(bounds.top, point.y), max(bounds.bottom, point.y))
  }

  bounds
}

// Measures a diagram in squares, from the top left of its pieces. `side` is one square's.
pub data Ruler { corner: Point, side: F64 }

pub fn Printout.ruler(self, columns: Int) -> Ruler {
  bounds = bounds_of(@pieces)
  side = (bounds.right - bounds.left) / F64(columns)
  Ruler { corner: Point { x: bounds.left, y: bounds.top }, side }
}

pub fn Ruler.on_page(self, x: F64, y: F64) -> Point {
  Point { x: @corner.x + @side * x, y: @corner.y + @side * y }
}

pub fn Ruler.in_squares(self, point: Point) -> Point {
  Point { x: (point.x - @corner.x) / @side, y: (point.y - @corner.y) / @side }
}

// Returns the color of each piece that holds a point.
pub fn Printout.fills_at(self, point: Point) -> List<Text> {
  @pieces.filter(piece => piece.holds(point)).map(piece => piece.fill)
}

// Returns the text that's under a heading of the table, in the row that starts with `title`.
pub fn Printout.entry(self, title: Str, heading: Str) -> Text {
  (row, column) = (@line(title), @line(heading))
  found = @lines.filter(line => line.at == Point { x: column.at.x, y: row.at.y })
  expect found.size == 1 and found[0].anchor == column.anchor and row.at.y > column.at.y
  found[0].text
}

pub fn Printout.line(self, text: Str) -> Label {
  @lines.first_where(line => line.text == text) else panic("the chart doesn't say {text}")
}

// Returns the recipe and the options that lead back to the chart.
pub fn Printout.way_back(self) -> (Text, Text) {
  small_print = @lines.filter(line => line.font == "monospace").map(line => line.text)
  first = small_print.find_where(line => line.starts_with("--")) else panic("there are no options")

  // Only the address may break across lines.
  expect small_print[first].contains(" --at=")
  (small_print[..first].join("\n"), small_print[first..].join(""))
}
