// Writes a frame as a booklet to shop, cut and sew from. It's one web page, made of sheets to
// print.
import io
import markup
import unicode
import ./figures
import ./grid { Grid }
import ./measures { FinishedSize, SquareSize, inch, written, written_yards }
import ./needs { Pair }
import ./notation
import ./patch { Fabric }
import ./plan { Plan, plain_cut_size, unit_cut_size }
import ./quilt { Quilt }
import ./recipe { Recipe }
import ./saving
import ./section_sheet
import ./viewfinder { Viewfinder }
import ./yardage { Cut }

pub const max_inches = 144

const style: Html = embed "booklet-style.html"

// A name that's longer than this might not fit on two lines of the cover's largest type.
const short_name_width = 28

pub fn has_room_for(size: FinishedSize) -> Bool {
  size.width <= max_inches * inch and size.height <= max_inches * inch
}

// Saves the booklet under the first name that's free, and returns that name.
pub fn save(quilt: Quilt, finder: Viewfinder, square: SquareSize) -> Text {
  claim never uses files except [io.save_new, io.exists]

  saving.save_as_new("html", write(quilt, finder, square))
}

pub fn write(quilt: Quilt, finder: Viewfinder, square: SquareSize) -> Text {
  require has_room_for(finder.size.finished(square))

  (recipe, frame) = (quilt.recipe, quilt.cells(finder.frame()))
  plan = Plan.new(frame, recipe.cloths.size, square)
  sections = List.filled_by(plan.sections.size, index => section_sheet.write(recipe, plan, index))
  page: Html = """
    <!doctype html>
    <html lang="en">
    <head>
    <meta charset="utf-8">
    <title>{recipe.name}, {plan.size}</title>
    {style}</head>
    <body>
    {cover(recipe, frame, plan, square)}
    {shopping_list(recipe, plan)}
    {cutting(recipe, plan)}
    {units(recipe, plan.pairs, square)}
    {sections}{way_back(recipe, finder, square)}
    </body>
    </html>

    """
  page.into_text()
}

fn sheet(title: Str, body: Html) -> Html { "<section>\n<h2>{title}</h2>\n{body}\n</section>" }

fn cover(recipe: Recipe, frame: Grid, plan: Plan, square: SquareSize) -> Html {
  name_length = if unicode.display_width(recipe.name) > short_name_width { "long" } else { "short" }
  """
    <section class="cover">
    <p class="series">A pattern from the Endless Quilt</p>
    <h1 class="{name_length}">{recipe.name}</h1>
    <p class="size">Finished size {plan.size}</p>
    {figures.whole_quilt(recipe, frame, plan.sections)}
    <ul class="facts">
    <li>{frame.width} by {frame.height} squares</li>
    <li>Each finishes at {written(square.side())} in</li>
    <li>{plan.purchases.size.with_noun("fabric", "fabrics")}</li>
    <li>{plan.sections.size.with_noun("section", "sections")}</li>
    </ul>
    </section>
    """
}

// The first two cells of a fabric's row in a table.
fn fabric_cells(recipe: Recipe, fabric: Fabric) -> Html {
  "<td>{figures.swatch(recipe, fabric)}</td><td>{recipe.cloth(fabric).name}</td>"
}

fn shopping_list(recipe: Recipe, plan: Plan) -> Html {
  var rows = List<Html>()
  for purchase in plan.purchases {
    rows.push(
      "<tr>{fabric_cells(recipe, purchase.fabric)}<td>{written_yards(purchase.yards)}</td></tr>\n"
    )
  }

  body: Html = """
    <p>This pattern is for fabric that's {written(yardage.fabric_width)} inches wide, and for ¼ inch seams.
    Each length has 10% added, and is rounded up to ⅛ yard.</p>
    <table class="shopping">
    <thead><tr><th colspan="2">Fabric</th><th>Buy</th></tr></thead>
    <tbody>
    {rows}<tr><td></td><td>Backing</td><td>{written_yards(plan.backing.yards)}</td></tr>
    <tr><td></td><td>Binding, for {plan.binding.strips.with_noun("strip", "strips")}</td><td>{written_yards(plan.binding.yards)}</td></tr>
    </tbody>
    </table>
    <p class="aside">The backing and the binding can be any fabric that you like. You'll also want thread,
    and batting that's a little larger than {plan.size}.</p>
    """
  sheet("Shopping list", body)
}

fn cutting(recipe: Recipe, plan: Plan) -> Html {
  var rows = List<Html>()
  for purchase in plan.purchases {
    fabric = fabric_cells(recipe, purchase.fabric)
    rows.push(cut_row(fabric, "Plain squares", purchase.plain))
    rows.push(cut_row(fabric, "Units", purchase.for_units))
    rows.push(cut_row(fabric, "Plain, from the leftover", purchase.from_leftover))
  }

  (backing, binding) = (plan.backing, plan.binding)
  seams = if backing.widths > 1 { ", and sew them side by side" } else { "" }
  body: Html = """
    <p>Cut each strip across the fabric, {written(yardage.fabric_width)} inches long and as wide as its cut size.
    Then cut it into squares. The sizes include the seams. Keep the squares for units apart from the plain ones.</p>
    <table>
    <thead><tr><th colspan="2">Fabric</th><th>For</th><th>Cut size</th><th>Strips</th><th>Squares</th></tr></thead>
    <tbody>
    {rows}</tbody>
    </table>
    {leftover_note(plan)}<h3>Backing</h3>
    <p>Cut {backing.widths.with_noun("whole width", "whole widths")}, {written(backing.length)} inches long{seams}.</p>
    <h3>Binding</h3>
    <p>Cut {binding.strips.with_noun("strip", "strips")} across the fabric, {written(yardage.binding_width)} inches wide.</p>
    """
  sheet("Cutting", body)
}

fn cut_row(fabric: Html, purpose: Str, cut: Cut) -> Html {
  if cut.squares == 0 { return "" }
  "<tr>{fabric}<td>{purpose}</td><td>{written(cut.side)} in</td><td>{cut.strips}</td><td>{cut.squares}</td></tr>\n"
}

fn leftover_note(plan: Plan) -> Html {
  purchase =
    plan.purchases.first_where(purchase => purchase.from_leftover.squares > 0) else return ""
  """
    <p>The leftover is the rest of that fabric's last strip for units. Cut as many squares for units as you can
    from each strip before you begin the next, and stop when you have enough. Then cut the plain squares from
    the leftover, and trim each to {written(purchase.from_leftover.side)} inches square.</p>

    """
}

fn units(recipe: Recipe, pairs: [Pair], square: SquareSize) -> Html {
  sewing: Html = if pairs.is_empty() {
    "<p>This quilt has no units, since every square is plain.</p>"
  } else {
    "{unit_counts(recipe, pairs, square)}\n{unit_steps(recipe, pairs[0], square)}"
  }

  body: Html = """
    {sewing}
    <h3>Putting it together</h3>
    <p>Lay out each section as its sheet shows. With ¼ inch seams, sew its squares into rows, and press
    alternate rows in opposite directions. Join the rows, and then join the sections as on the cover.</p>
    <p>Layer the top with the batting and the backing, and quilt it. Join the binding strips end to end
    with diagonal seams, and bind the edge.</p>
    """
  sheet("Units", body)
}

fn unit_counts(recipe: Recipe, pairs: [Pair], square: SquareSize) -> Html {
  var rows = List<Html>()
  for pair in pairs {
    rows.push("""
      <tr><td>{figures.unit(recipe, pair)}</td><td>{pair.names(recipe)}</td>
      <td>{pair.units}</td><td>{pair.batches()}</td><td>{pair.spare()}</td></tr>

      """)
  }

  """
    <p>A unit is a square with triangles of two fabrics, which you turn to face as its section shows.
    One {written(unit_cut_size(square))} inch square of each fabric makes two. Sew all the units before you begin the sections.</p>
    <table>
    <thead><tr><th colspan="2">Fabrics</th><th>Units needed</th><th>Squares of each</th><th>Spare units</th></tr></thead>
    <tbody>
    {rows}</tbody>
    </table>
    """
}

fn unit_steps(recipe: Recipe, example: Pair, square: SquareSize) -> Html {
  """
    <h3>Sewing two units at once</h3>
    <ol class="steps">
    <li>{figures.stacked_squares(recipe, example, is_sewn: false)}<b>1.</b> Lay one square of each fabric right sides together. Draw a diagonal on the back of the lighter one.</li>
    <li>{figures.stacked_squares(recipe, example, is_sewn: true)}<b>2.</b> Sew ¼ inch from the line, on both sides of it. Then cut along the line.</li>
    <li>{figures.opened_units(recipe, example)}<b>3.</b> Open both units, and press toward the darker fabric. Each should measure {written(plain_cut_size(square))} inches square.</li>
    </ol>
    """
}

fn way_back(recipe: Recipe, finder: Viewfinder, square: SquareSize) -> Html {
  sheet(
    "The way back",
    """
      <p>To make this booklet again, or to roam on from here, save this recipe in a file:</p>
      <pre>{notation.write(recipe).trim_end()}</pre>
      <p>Then open that file in the Endless Quilt with these options, and press <b>m</b>:</p>
      <pre>--square={square} {finder.options()}</pre>
      <p class="aside">A line that's too long for the page goes on below. Type it as one.</p>
      """,
  )
}
