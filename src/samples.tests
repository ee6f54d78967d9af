// Quilts and frames for tests.
import colors
import random
import ./book
import ./notation
import ./patch { Cell, Fabric, Patch, Pose }
import ./place { Place, Span }
import ./quilt { Quilt }
import ./recipe { Cloth, Recipe, Rule, TriangleRule }
import ./viewfinder { Viewfinder }

pub fn evening_star() -> Quilt { Quilt.new(book.recipes()[0]) }

// The frame is at Evening Star's home, unless `center` says where.
pub fn framed(width: Span, height: Span, center: Place? = none) -> Viewfinder {
  var finder = Viewfinder.new(center else Place.new(0, 51, 3))
  finder.resize(width, height)
  finder
}

// This is in a file so that test/run.stet can have it too.
pub const all_red_text: Str = embed "../test/all-red.txt"

pub fn all_red() -> Quilt { Quilt.new(notation.parse(all_red_text)) }

// This quilt is blank. Its red square is in a corner of the one before, but never in the opposite
// corner of the next.
pub const lost_motif_text = """
  name Mine
  fabric a #cc2222 Red
  fabric b #ffffff White
  square a = a b b b
  triangle a = b b b
  square b = b b b b
  triangle b = b b b

  """

// A half turn keeps that red square, so this quilt has just one on each level, at 0, 0.
pub fn lone_square() -> Quilt {
  Quilt.new(notation.parse(lost_motif_text.replace("square a = a ", "square a = a2 ")))
}

// The letters aren't in order, so that one can't be mistaken for its fabric's position.
const dyes: [(Char, colors.Color); 4] = [
  ('m', colors.rgb(16, 32, 96)),
  ('a', colors.rgb(250, 240, 200)),
  ('z', colors.rgb(160, 8, 40)),
  ('b', colors.rgb(90, 200, 170)),
]

// Returns the quilt of a recipe with up to four fabrics, and no taste at all.
pub fn any_quilt(seed: Int) -> Quilt {
  var rng = random.new(seed), cloths = List<Cloth>(), rules = List<Rule>()
  count = rng.between(1, 4)
  for fabric in 0..count {
    (letter, color) = dyes[fabric]
    cloths.push(Cloth { letter, name: "Shade {fabric}", color })
    rules.push(any_rule(edit rng, count))
  }

  Quilt.new(Recipe { name: "Sample", cloths, rules })
}

// Returns a recipe with up to 26 fabrics, which it mixes freely. Their letters run back from z.
pub fn scrappy_recipe(seed: Int, count: Size, name_size: Size = 4) -> Recipe {
  var rng = random.new(seed), cloths = List<Cloth>(), rules = List<Rule>()
  for fabric in 0..count {
    letter = Char(u8(Int('z') - fabric))
    color = colors.rgb(u8(9 * fabric), 90, u8(rng.below(256)))
    cloths.push(Cloth { letter, name: "N{"{letter}".repeat(name_size - 1)}", color })
    rules.push(any_rule(edit rng, count))
  }

  Recipe { name: "Scraps", cloths, rules }
}

fn any_rule(edit rng: random.Rng, count: Int) -> Rule {
  var square = [Cell.square(Patch { fabric: 0 }, 0); 4]
  for edit cell in square { cell = any_cell(edit rng, count) }
  triangle = TriangleRule {
    corner: any_cell(edit rng, count),
    top_right: any_patch(edit rng, count),
    bottom_left: any_patch(edit rng, count),
  }

  Rule { square, triangle }
}

fn any_patch(edit rng: random.Rng, count: Int) -> Patch {
  Patch { fabric: Fabric(rng.below(count)), is_mirrored: rng.chance(0.5) }
}

fn any_cell(edit rng: random.Rng, count: Int) -> Cell {
  first = any_patch(edit rng, count)
  cell: Cell = if rng.chance(0.5) {
    :square(first, 0)
  } else {
    :rising(first, any_patch(edit rng, count))
  }

  cell.placed(Pose { turns: rng.below(4) })
}

// Returns a recipe whose fabrics mostly divide into one background, so that its quilt is often
// blank, and often only just escapes that.
pub fn sparse_recipe(seed: Int) -> Recipe {
  var rng = random.new(seed), text = ""
  count = rng.between(1, 3)
  background = rng.below(count)
  for own, (letter, _) in dyes[..count] {
    text.add("fabric {letter} red Shade {own}\n")
    stray = if own == background { 0.08 } else { 0.4 }
    p = List.filled_by(
      12,
      _ => dyes[if rng.chance(stray) { rng.below(count) } else { background }].0,
    )
    cells = List.filled_by(5, i => match rng.below(4) {
      0 => "{p[i]}/{p[5 + i]}"
      1 => "{p[i]}\\{p[5 + i]}'"
      else => "{p[i]}{rng.below(4)}"
    })

    text.add("square {letter} = {cells[..4].join(" ")}\n")
    text.add("triangle {letter} = {cells[4]} {p[10]} {p[11]}\n")
  }

  notation.parse(text) catch _ { panic("a sample has a mistake") }
}
