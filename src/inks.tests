import extra/tui
import ./book
import ./notation

// Returns a recipe with a fabric of each of these colors. They take `letters` in turn.
fn dyed(dyes: [Text], letters: Str = "abcdefghijklmnopqrstuvwxyz") -> Recipe {
  var text = ""
  for i, dye in dyes {
    letter = Char(letters[i])
    text.add("fabric {letter} {dye} Dyed\nsquare {letter} = a a a a\ntriangle {letter} = a a a\n")
  }

  notation.parse(text)
}

test "every fabric has an ink of its own, on any terminal" {
  recipe = dyed(List.filled_by(each(1, 4, 8, 9, 26), i => "#0000{i.hex(2)}"))
  inks = Inks.new(recipe, each(:plain, :no_color, :ansi16, :true_color))
  for one in 0..recipe.cloths.size {
    for other in 0..one {
      expect inks.swatch(Fabric(one)) != inks.swatch(Fabric(other))
    }
  }
}

test "without colors, a fabric that has no shade is shown by its letter" {
  recipe = dyed(List.filled(6, Text("red")), letters: "fedcba")
  expect Inks.new(recipe, :no_color) == :marks([" ", "█", "░", "▒", "b", "a"])
}

// Returns what a terminal is sent for the swatches of fabrics that have these colors.
fn sent(dyes: [Text], support: ColorSupport) -> List<Text> {
  inks = Inks.new(dyed(dyes), support)
  List.filled_by(dyes.size, i => tui.format_runs([inks.swatch(Fabric(i))], support))
}

test "with 256 colors, indigo and pine aren't the same gray" {
  swatches = sent(["#1f3a5f", "#24503a"], :ansi256)
  expect swatches[0].contains(";5;237m") and swatches[1].contains(";5;23m")  // gray and green
}

type Tints = List<u8> where 1 <= it.size <= 26

// These colors are all close together, and some are repeated.
test "fabrics look alike just if their colors are the same" (base: u32, tints: Tints) {
  dyes = tints.map(tint => "#{((base >> 8) ^ u32(tint % 32)).hex(6)}")
  swatches = sent(dyes, each(:ansi256, :true_color))
  for one in 0..dyes.size {
    for other in 0..one {
      expect (swatches[one] == swatches[other]) == (dyes[one] == dyes[other])
    }
  }
}

test "fabrics that a terminal can tell apart keep the colors that it would give them" {
  support: ColorSupport = each(:ansi256, :true_color)
  cloths = book.recipes()[each(0..6)].cloths
  expect sent(cloths.map(cloth => cloth.hex()), support) == cloths.map(cloth => {
    color = Color.rgb(cloth.color.red(), cloth.color.green(), cloth.color.blue())
    tui.format_runs([Run { text: "██", style: Style { color } }], support)
  })
}

const basics: List<(Color, Int)> = [
  (:black, 0x000000),
  (:red, 0xcc0000),
  (:green, 0x008000),
  (:yellow, 0xcccc00),
  (:blue, 0x000080),
  (:magenta, 0xcc00cc),
  (:cyan, 0x00cccc),
  (:white, 0xffffff),
]

fn distance(one: Int, other: Int) -> Int {
  [1, 256, 65536].sum(unit => (one / unit % 256 - other / unit % 256).pow(2))
}

type FewDyes = List<(u8, u8, u8)> where 1 <= it.size <= 8

// Only one way of sharing out the colors passes this.
test "with 16 colors, a fabric misses a nearer color only if one with a better right has it" (
  drawn: FewDyes,
) {
  // Steps of 0x66 and 0x40 land halfway between basic colors, so they make many ties.
  step = each(1, 0x40, 0x66)
  dyes =
    drawn.map(((r, g, b)) => (Int(r) / step * 65536 + Int(g) / step * 256 + Int(b) / step) * step)
  inks = Inks.new(dyed(dyes.map(dye => "#{dye.hex(6)}")), :ansi16)
  given = List.filled_by(dyes.size, fabric => {
    shown = inks.swatch(Fabric(fabric)).style.color
    basics.find_where(basic => basic.0 == shown) else panic("it isn't a basic color")
  })

  expect Set.of(given).size == dyes.size
  for fabric, own in given {
    for other, (_, rgb) in basics {
      gap = distance(dyes[fabric], rgb)
      if (gap, other) < (distance(dyes[fabric], basics[own].1), own) {
        expect given.find(other) is some(rival)
          and (distance(dyes[rival], rgb), rival) < (gap, fabric)
      }
    }
  }
}
