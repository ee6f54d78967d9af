// Chooses how to show each fabric, so that they can be told apart on the user's terminal.
import colors { ColorSupport }
import extra/tui { Color, Run, Style }
import ./patch { Fabric }
import ./recipe { Recipe }

// Each list has an entry for each fabric. Marks are characters, for a terminal without colors.
pub type Inks = colors(List<Color>) | marks(List<Text>)

const basic_colors: [Color; 8] = [:blue, :white, :red, :yellow, :green, :magenta, :cyan, :black]
const shades: [Str; 4] = [" ", "█", "░", "▒"]

pub fn Inks.new(recipe: Recipe, support: ColorSupport) -> Inks {
  cloths = recipe.cloths
  if support is :true_color | :ansi256 {
    return :colors(
      cloths.map(cloth => Color.rgb(cloth.color.red(), cloth.color.green(), cloth.color.blue()))
    )
  }

  // The nearest of so few colors would often be the same for two fabrics.
  if support is :ansi16 and cloths.size <= basic_colors.size {
    return :colors(basic_colors[..cloths.size])
  }

  :marks(List.filled_by(cloths.size, i => if i < shades.size {
    Text(shades[i])
  } else {
    "{cloths[i].letter}"
  }))
}

// Returns a sample of a fabric, for a legend.
pub fn Inks.swatch(self, fabric: Fabric) -> Run {
  match self {
    :colors(all) => Run { text: "██", style: Style { color: all[fabric] } }
    :marks(all) => Run { text: "[{all[fabric]}]" }
  }
}
