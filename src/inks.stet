// Chooses how to show each fabric, so that they can be told apart on the user's terminal.
import colors { ColorSupport }
import extra/tui { Color, Run, Style }
import ./patch { Fabric }
import ./recipe { Cloth, Recipe }

// Each list has an entry for each fabric. Marks are characters, for a terminal without colors.
pub type Inks = colors(List<Color>) | marks(List<Text>)

// What a terminal's basic colors roughly look like, since that depends on the user's theme.
table Basic | ink: Color | look: colors.Color {
  black     | :black     | colors.rgb(0x00, 0x00, 0x00)
  red       | :red       | colors.rgb(0xcc, 0x00, 0x00)
  green     | :green     | colors.rgb(0x00, 0x80, 0x00)
  yellow    | :yellow    | colors.rgb(0xcc, 0xcc, 0x00)
  blue      | :blue      | colors.rgb(0x00, 0x00, 0x80)
  magenta   | :magenta   | colors.rgb(0xcc, 0x00, 0xcc)
  cyan      | :cyan      | colors.rgb(0x00, 0xcc, 0xcc)
  white     | :white     | colors.rgb(0xff, 0xff, 0xff)
}

const shades: [Str; 4] = [" ", "█", "░", "▒"]

// This is the smallest step in a terminal's cube of colors. Its grays are too close to tell apart.
const visible_difference = 40 * 40

pub fn Inks.new(recipe: Recipe, support: ColorSupport) -> Inks {
  cloths = recipe.cloths
  if support is :true_color {
    return :colors(
      cloths.map(cloth => Color.rgb(cloth.color.red(), cloth.color.green(), cloth.color.blue()))
    )
  }

  if support is :ansi256 { return :colors(numbered_colors(cloths)) }

  if support is :ansi16 and cloths.size <= Basic.all.size { return :colors(basic_colors(cloths)) }

  :marks(List.filled_by(cloths.size, i => if i < shades.size {
    Text(shades[i])
  } else {
    "{cloths[i].letter}"
  }))
}

// The nearest of so few colors would often be the same for two fabrics. So this pairs the closest
// fabric and color, sets both aside, and repeats. Of equally close pairs, `min_by` takes the first.
fn basic_colors(cloths: [Cloth]) -> List<Color> {
  require cloths.size <= Basic.all.size

  var pairs = List<(Size, Basic)>()
  for fabric in 0..cloths.size {
    for basic in Basic.all { pairs.push((fabric, basic)) }
  }

  var chosen = List.filled(cloths.size, Color.usual)
  for _ in cloths {
    (fabric, basic) = pairs.min_by(pair => difference(cloths[pair.0].color, pair.1.look))
      else panic("there's a color for each fabric")
    chosen[fabric] = basic.ink
    pairs.retain(pair => pair.0 != fabric and pair.1 != basic)
  }

  chosen
}

// Gives each color the nearest of a terminal's 256 that can be told from those already taken. The
// first 16 are left out, since they depend on the user's theme.
fn numbered_colors(cloths: [Cloth]) -> List<Color> {
  var free = List.filled_by(240, i => u8(255 - i)), chosen = Map<u32, u8>()
  for cloth in cloths {
    if chosen.has(cloth.color.rgba) { continue }
    nearest = free.min_by(number => difference(cloth.color, color_of(number)))
      else panic("there are more colors than fabrics")
    chosen[cloth.color.rgba] = nearest
    free.retain(number => difference(color_of(number), color_of(nearest)) >= visible_difference)
  }

  cloths.map(cloth => Color.numbered(chosen[cloth.color.rgba]))
}

// A terminal has a cube of colors with six steps to a side, and then 24 grays.
fn color_of(number: u8) -> colors.Color {
  require number >= 16

  if number >= 232 {
    gray = 8 + 10 * (number - 232)
    return colors.rgb(gray, gray, gray)
  }

  steps: [u8; 6] = [0, 95, 135, 175, 215, 255]
  index = number - 16
  colors.rgb(steps[index / 36], steps[index / 6 % 6], steps[index % 6])
}

fn difference(a: colors.Color, b: colors.Color) -> Int {
  (Int(a.red()) - b.red()).pow(2)
    + (Int(a.green()) - b.green()).pow(2)
    + (Int(a.blue()) - b.blue()).pow(2)
}

// Returns a sample of a fabric, for a legend.
pub fn Inks.swatch(self, fabric: Fabric) -> Run {
  match self {
    :colors(all) => Run { text: "██", style: Style { color: all[fabric] } }
    :marks(all) => Run { text: "[{all[fabric]}]" }
  }
}
