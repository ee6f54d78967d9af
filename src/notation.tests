import ./samples { any_quilt }

const sample = """
  name Two Tones
  fabric a #00000a Black Wool
  fabric z #ffffff White
  square a = a a/z' z1 a'\\z
  triangle a = z'3 a z'
  square z = z z z z
  triangle z = a\\z z a

  """

const a = Patch { fabric: 0 }
const z = Patch { fabric: 1 }

fn mistake_in(text: Str) -> (Int?, Text) {
  _ = parse(text) catch mistake { return (mistake.line, mistake.message) }
  panic("it was accepted")
}

test "cells are in reading order, and so are the two triangles of a cell" {
  rule = parse(sample).rules[0]
  (other_a, other_z) = (a.mirrored_if(true), z.mirrored_if(true))
  expect rule.square == [:square(a, 0), :rising(a, other_z), :falling(z, other_a), :square(z, 1)]
  expect rule.triangle
    == TriangleRule { corner: :square(other_z, 3), top_right: a, bottom_left: other_z }
}

test "a recipe is written as it was read" { expect write(parse(sample)) == sample }

test "comments, spacing, line endings and the order of rules don't matter" {
  lines = sample.lines()
  text = "\u{feff}# Ours\r\n\r\n" + (lines[3..].reversed() + lines[..3]).join("  \r\n\t")
  expect parse(text.replace(" = ", "=")) == parse(sample)
}

test "the name may be left out" {
  expect parse(sample.trim_prefix("name Two Tones")).name == "Untitled"
}

test "a mistake says what's wrong, and where" {
  (good, bad, line, message) = each(
    ("name Two", "title Two", 1, "a line starts with name, fabric, square or triangle"),
    ("Two Tones", "One\nname Two", 2, "the recipe already has a name"),
    ("Two Tones", "\x1b[31m", 1, "a name can't have control characters"),
    (" Black Wool", "", 2, "the name is missing"),
    ("fabric z", "fabric a", 3, "there's already a fabric a"),
    (
      "fabric z",
      "fabric é",
      3,
      "a fabric needs one letter from a to z, as in: fabric a #1f3a5f Indigo",
    ),
    ("#ffffff", "#fffffg", 3, "expected a color such as #1f3a5f"),
    ("#ffffff", "#ffffff80", 3, "a fabric can't be see-through"),
    ("square a =", "square a", 4, "expected = after the letter"),
    ("z1", "z4", 4, "a square takes from 0 to 3 turns"),
    ("z1", "q1", 4, "expected a fabric's letter, but found \"q\""),
    ("z'3 a z'", "z'3 a1 z'", 5, "expected a fabric's letter, but found \"a1\""),
    ("z'3 a z'", "z'3 a", 5, "a triangle divides into one cell and two triangles"),
    ("z z z z", "z z z z z", 6, "a square divides into four cells"),
    ("square z", "square a", 6, "there's already a rule for square a"),
    ("triangle z", "triangle a", 7, "there's already a rule for triangle a"),
  )
  expect mistake_in(sample.replace(good, bad)) == (line, message)
}

test "every fabric needs both rules" {
  expect mistake_in("") == (none, "the recipe has no fabrics")
  expect mistake_in(sample.replace("square z", "#")) == (none, "there's no rule for square z")
  expect mistake_in(sample.replace("triangle a", "#")) == (none, "there's no rule for triangle a")
}

test "a damaged recipe is refused, or else survives being written" (
  at: u8,
  cut: Turns,
  typed: Text,
) {
  start = at % (sample.size - 3)
  recipe = parse(sample[..start] + typed + sample[start + cut..]) catch Mistake(_) { return }
  expect parse(write(recipe)) == recipe
}

test "any recipe reads back as it was written" (seed: Int) {
  recipe = any_quilt(seed).recipe
  expect parse(write(recipe)) == recipe
}
