// Fabrics that go together. Each set has a light one and a dark one, so that its shapes stand out.
import colors
import random { Rng }
import ./recipe { Cloth }

type Palette { theme: Str, dyes: [(Str, u32); 4] }

const palettes = [
  Palette {
    theme: "Homestead",
    dyes: [("Indigo", 0x1f3a5f), ("Muslin", 0xf3ead7), ("Madder", 0xc0452e), ("Cheddar", 0xe8a93a)],
  },
  Palette {
    theme: "Harbor",
    dyes: [
      ("Navy", 0x14284b),
      ("Sailcloth", 0xf5f1e6),
      ("Sea Glass", 0x4fa8a8),
      ("Coral", 0xef7b5b),
    ],
  },
  Palette {
    theme: "Orchard",
    dyes: [("Pine", 0x24503a), ("Cream", 0xf7eed2), ("Apple", 0xc93a3a), ("Pear", 0xa9bd58)],
  },
  Palette {
    theme: "Vespers",
    dyes: [("Plum", 0x3d1f47), ("Candle", 0xf9e3a8), ("Fuchsia", 0xc4407e), ("Teal", 0x2c8f9b)],
  },
  Palette {
    theme: "Harvest",
    dyes: [("Walnut", 0x43291d), ("Oat", 0xf1e2c0), ("Pumpkin", 0xdd7a24), ("Sage", 0x7f9a6d)],
  },
  Palette {
    theme: "First Frost",
    dyes: [
      ("Midnight", 0x1b2550),
      ("Snow", 0xf6f8fb),
      ("Cornflower", 0x6f9bdc),
      ("Berry", 0xb02e52),
    ],
  },
  Palette {
    theme: "Rose Garden",
    dyes: [("Claret", 0x6b1c35), ("Ivory", 0xfbf3e4), ("Rose", 0xe88f9c), ("Leaf", 0x55885c)],
  },
  Palette {
    theme: "Lantern",
    dyes: [("Charcoal", 0x26262e), ("Linen", 0xefe9dc), ("Gold", 0xe3a826), ("Peacock", 0x1d7f8c)],
  },
]

// Returns a theme's name, and three or four of its fabrics.
pub fn choose(edit rng: Rng) -> (Text, List<Cloth>) {
  palette = palettes[rng.below(palettes.size)]
  cloths = List.filled_by(rng.between(3, 4), i => {
    (name, rgb) = palette.dyes[i]
    [_, red, green, blue] = rgb.be_bytes()
    Cloth { letter: Char(u8('a' + i)), name, color: colors.rgb(red, green, blue) }
  })

  (palette.theme, cloths)
}
