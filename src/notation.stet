// Reads and writes recipes as text. README.md describes the notation.
import colors
import ./patch { Cell, Fabric, Patch, Turns }
import ./recipe { Cloth, Recipe, Rule, TriangleRule }

// `line` counts from 1, and is none if the mistake is something that's missing.
pub data Mistake { line: Int?, message: Text }

// One line of a recipe: its first word, and the rest.
type Line { number: Int, keyword: Str, rest: Str }

fn Line.mistake(self, take message: Text) -> Mistake { Mistake { line: @number, message } }

pub fn parse(text: Str) -> Recipe {
  var lines = List<Line>()
  for index, raw in text.trim_prefix("\u{feff}").lines() {
    (keyword, rest) = first_word(raw)
    if keyword.is_empty() or keyword.starts_with("#") { continue }
    line = Line { number: index + 1, keyword, rest }
    if keyword is not "name" | "fabric" | "square" | "triangle" {
      fail line.mistake("a line starts with name, fabric, square or triangle")
    }

    lines.push(line)
  }

  var name: Text? = none, cloths = List<Cloth>()
  for line in lines {
    if line.keyword == "fabric" { cloths.push(parse_cloth(line, cloths)) }
    if line.keyword == "name" {
      if name is not none { fail line.mistake("the recipe already has a name") }
      name = parse_name(line, line.rest)
    }
  }

  if cloths.is_empty() {
    fail Mistake { line: none, message: "the recipe has no fabrics" }
  }

  Recipe { name: name else "Untitled", rules: parse_rules(lines, cloths), cloths }
}

fn first_word(text: Str) -> (Str, Str) {
  trimmed = text.trim()
  end = trimmed.find_in(ascii_set(" \t")) else trimmed.size
  (trimmed[..end], trimmed[end..].trim())
}

fn parse_name(line: Line, name: Str) -> Text {
  if name.is_empty() { fail line.mistake("the name is missing") }
  if name.char_list().any(c => c.is_unsafe_to_print()) {
    fail line.mistake("a name can't have control characters")
  }

  name
}

fn parse_cloth(line: Line, earlier: [Cloth]) -> Cloth {
  (word, rest) = first_word(line.rest)
  (color_word, name) = first_word(rest)
  if word.size != 1 or word[0] is not 'a'..='z' {
    fail line.mistake("a fabric needs one letter from a to z, as in: fabric a #1f3a5f Indigo")
  }

  letter = Char(word[0])
  if earlier.any(cloth => cloth.letter == letter) {
    fail line.mistake("there's already a fabric {letter}")
  }

  color = colors.parse(color_word) else fail line.mistake("expected a color such as #1f3a5f")
  if color.alpha() != 255 { fail line.mistake("a fabric can't be see-through") }
  Cloth { letter, name: parse_name(line, name), color }
}

fn parse_rules(lines: [Line], cloths: [Cloth]) -> List<Rule> {
  var squares = Map<Fabric, [Cell; 4]>(), triangles = Map<Fabric, TriangleRule>()
  for line in lines {
    if line.keyword is not "square" | "triangle" { continue }
    (letter, some(parts)) = line.rest.cut('=') else fail line.mistake("expected = after the letter")
    fabric = parse_fabric(line, letter.trim(), cloths)
    is_square = line.keyword == "square"
    is_repeated = if is_square { squares.has(fabric) } else { triangles.has(fabric) }
    if is_repeated {
      fail line.mistake("there's already a rule for {line.keyword} {letter.trim()}")
    }

    if is_square {
      squares[fabric] = parse_square_rule(line, parts.words().list(), cloths)
    } else {
      triangles[fabric] = parse_triangle_rule(line, parts.words().list(), cloths)
    }
  }

  var rules = List<Rule>()
  for fabric, cloth in cloths {
    square = squares.get(Fabric(fabric)) else fail missing_rule("square", cloth)
    triangle = triangles.get(Fabric(fabric)) else fail missing_rule("triangle", cloth)
    rules.push(Rule { square, triangle })
  }

  rules
}

fn missing_rule(shape: Str, cloth: Cloth) -> Mistake {
  Mistake { line: none, message: "there's no rule for {shape} {cloth.letter}" }
}

// The text has the cells in reading order, and a Rule has them clockwise.
fn parse_square_rule(line: Line, words: [Str], cloths: [Cloth]) -> [Cell; 4] {
  if words.size != 4 { fail line.mistake("a square divides into four cells") }
  var cells = List<Cell>()
  for word in words { cells.push(parse_cell(line, word, cloths)) }
  [cells[0], cells[1], cells[3], cells[2]]
}

fn parse_triangle_rule(line: Line, words: [Str], cloths: [Cloth]) -> TriangleRule {
  [corner, top_right, bottom_left] =
    words else fail line.mistake("a triangle divides into one cell and two triangles")

  TriangleRule {
    corner: parse_cell(line, corner, cloths),
    top_right: parse_patch(line, top_right, cloths),
    bottom_left: parse_patch(line, bottom_left, cloths),
  }
}

fn parse_cell(line: Line, word: Str, cloths: [Cloth]) -> Cell {
  if word.cut('/') is (left, some(right)) {
    return :rising(parse_patch(line, left, cloths), parse_patch(line, right, cloths))
  }

  if word.cut('\\') is (left, some(right)) {
    return :falling(parse_patch(line, right, cloths), parse_patch(line, left, cloths))
  }

  if word.bytes.last() is some(last) and last.to_digit(10) is some(digit) {
    turns = Turns.of(digit) else fail line.mistake("a square takes from 0 to 3 turns")
    return :square(parse_patch(line, word[..word.size - 1], cloths), turns)
  }

  :square(parse_patch(line, word, cloths), 0)
}

fn parse_patch(line: Line, word: Str, cloths: [Cloth]) -> Patch {
  letter = word.strip_suffix("'") else word
  Patch { fabric: parse_fabric(line, letter, cloths), is_mirrored: word.ends_with("'") }
}

fn parse_fabric(line: Line, letter: Str, cloths: [Cloth]) -> Fabric {
  position = cloths.find_where(cloth => "{cloth.letter}" == letter)
    else fail line.mistake("expected a fabric's letter, but found \"{letter}\"")

  Fabric(position)
}

// Returns text that `parse` reads back as the same recipe.
pub fn write(recipe: Recipe) -> Text {
  var text = "name {recipe.name}\n"
  for cloth in recipe.cloths {
    text.add("fabric {cloth.letter} {cloth.hex()} {cloth.name}\n")
  }

  for fabric, rule in recipe.rules {
    letter = recipe.cloths[fabric].letter
    cells = [0, 1, 3, 2].map(corner => write_cell(recipe, rule.square[corner]))
    text.add("square {letter} = {cells.join(" ")}\n")

    corner = write_cell(recipe, rule.triangle.corner)
    tips = [rule.triangle.top_right, rule.triangle.bottom_left].map(tip => write_patch(recipe, tip))
    text.add("triangle {letter} = {corner} {tips.join(" ")}\n")
  }

  text
}

fn write_cell(recipe: Recipe, cell: Cell) -> Text {
  match cell {
    :square(patch, 0) => write_patch(recipe, patch)
    :square(patch, turns) => "{write_patch(recipe, patch)}{turns}"
    :rising(left, right) => "{write_patch(recipe, left)}/{write_patch(recipe, right)}"
    :falling(right, left) => "{write_patch(recipe, left)}\\{write_patch(recipe, right)}"
  }
}

fn write_patch(recipe: Recipe, patch: Patch) -> Text {
  "{recipe.cloth(patch.fabric).letter}{if patch.is_mirrored { "'" } else { "" }}"
}
