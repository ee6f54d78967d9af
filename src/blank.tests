// The notice that a quilt is blank.
import ./app { App }
import ./book
import ./notation
import ./patch { Corner, Fabric, Side }
import ./place { Area, Place }
import ./quilt { Quilt }
import ./samples { all_red_text, any_quilt, lone_square, lost_motif_text, sparse_recipe }
import ./screen { main_keys }
import ./sessions { play }

const all_white = "This recipe makes a blank quilt. It's all White."

// Returns the screen's last line after some keys, in a book that starts with this recipe.
fn last_line_of(recipe: Str, keys: Str, start: Place? = none) -> Text {
  var app = App.new([notation.parse(recipe)] + book.recipes(), start)
  play(edit app, keys).text().lines()[23].trim()
}

test "a blank quilt says so when it's opened or turned to, until the next key" {
  expect last_line_of(lost_motif_text, each("", "np", "lpn")) == all_white
  expect last_line_of(lost_motif_text, each("l", "x", "n", "npl", "??")) == main_keys
}

test "a quilt with one red square on each level isn't blank, even where the view is all white" {
  start: Place? = each(none, some(Place.new(0, 1000, 1000)))
  expect last_line_of(notation.write(lone_square().recipe), "", start) == main_keys
}

test "each change that README.md suggests keeps a quilt from being blank" {
  (rule, changed) = each(
    ("square a = a b b b", "square a = a b b a"),
    ("square a = a b b b", "square a = a2 b b b"),
    ("square b = b b b b", "square b = b b a b"),
  )
  expect last_line_of(lost_motif_text.replace(rule, changed), "") == main_keys
}

test "a recipe with only one fabric gets no notice" {
  expect last_line_of(all_red_text, each("", "np")) == main_keys
}

// A plain model. It takes cells from near and far on many levels, and divides them until no new
// kind turns up.
fn fabrics_in(quilt: Quilt) -> List<Fabric> {
  var kinds = List.filled_by(24, i => {
    quilt.cells(Area { top_left: Place.new(-i, i / 2 * 77, -i / 2), width: 1, height: 1 }).at(0, 0)
  })

  var done = 0
  while done < kinds.size {
    for quarter in Corner.all { kinds.push_unique(quilt.recipe.divide(kinds[done], quarter)) }
    done += 1
  }

  Set.of(kinds.flat_map(cell => Side.all.map(side => cell.fabric_on(side)))).keys()
}

test "I'm told that a quilt is blank just when it is, and its recipe has several fabrics" {
  set_time_limit(120s)
  var told_count = 0
  for seed in 0..300 {
    recipe = if seed % 5 == 0 { any_quilt(seed).recipe } else { sparse_recipe(seed) }
    var expected: Text = main_keys
    if fabrics_in(Quilt.new(recipe)) is [only] and recipe.cloths.size > 1 {
      expected = "This recipe makes a blank quilt. It's all {recipe.cloths[only].name}."
      told_count += 1
    }

    // It's opened, turned to afresh, and turned back to.
    var app = App.new([recipe, recipe], Place.new(seed % 7, seed, -1000))
    for keys in ["", "n", "lp"] {
      expect play(edit app, keys, (80, 4)).text().lines()[3].trim() == expected
    }
  }

  expect 30 <= told_count <= 150
}
