// A booklet's sheet for one section: its pieces, and what to gather for it. It's always one page.
import markup
import unicode
import ./figures
import ./needs
import ./patch { Fabric }
import ./plan { Plan }
import ./recipe { Recipe }

// These say how booklet-style.html lays out the lists. Heights are in points.
const room_for_lists = 200
const list_columns = 3
const line_height = 13
const sample_height = 28

// A column holds this many of the widest letters, and twice as many usual ones.
const letters_per_line = 12

// How many plain squares of a fabric, or units of a pair, a section needs.
type Entry { count: Size, names: Text, letters: Text, picture: Html }

pub fn write(recipe: Recipe, plan: Plan, index: Size) -> Html {
  (section, fabrics) = (plan.sections[index], recipe.cloths.size)
  alone = plan.sections[index..index + 1]
  var squares = List<Entry>(), units = List<Entry>()
  for fabric in 0..Fabric(fabrics) {
    (count, cloth) = (needs.plain_squares(alone, fabric), recipe.cloth(fabric))
    if count == 0 { continue }
    picture = figures.swatch(recipe, fabric)
    squares.push(Entry { count, names: cloth.name, letters: "{cloth.letter}", picture })
  }

  for pair in needs.pairs(alone, fabrics) {
    letters = "{recipe.cloth(pair.first).letter}+{recipe.cloth(pair.second).letter}"
    picture = figures.unit(recipe, pair)
    units.push(Entry { count: pair.units, names: pair.names(recipe), letters, picture })
  }

  // By their letters, even 144 different entries fit.
  has_names = height_with_names(squares) + height_with_names(units) <= room_for_lists
  columns = span("Column", section.left, section.grid.width)
  rows = span("row", section.top, section.grid.height)
  """
    <section>
    <h2>Section {index + 1} of {plan.sections.size} <small>{columns}, {rows}</small></h2>
    <div class="layout">{figures.section(recipe, section)}{figures.locator(plan.sections, section)}</div>
    <h3>Plain squares</h3>
    {list(squares, has_names)}
    <h3>Units</h3>
    {list(units, has_names)}
    </section>

    """
}

fn span(noun: Str, before: Size, count: Size) -> Text {
  if count == 1 { "{noun} {before + 1}" } else { "{noun}s {before + 1} to {before + count}" }
}

// Errs on the tall side, since the browser chooses the font.
fn height_with_names(entries: [Entry]) -> Int {
  widths = entries.map(entry => unicode.display_width("{entry.count} {entry.names}"))
  widest = widths.max() else return line_height
  row_height = max(sample_height, line_height * widest.ceil_div(letters_per_line))
  row_height * entries.size.ceil_div(list_columns)
}

fn list(entries: [Entry], has_names: Bool) -> Html {
  if entries.is_empty() { return "<ul class=\"letters\"><li>None</li></ul>" }
  var items = List<Html>()
  for entry in entries {
    items.push(
      if has_names {
        "<li>{entry.picture}<span><b>{entry.count}</b> {entry.names}</span></li>\n"
      } else {
        "<li><b>{entry.count}</b> {entry.letters}</li>\n"
      }
    )
  }

  "<ul class=\"{if has_names { "names" } else { "letters" }}\">\n{items}</ul>"
}
