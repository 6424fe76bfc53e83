// The color of each pour.

pub data Color { hue: Int, saturation: Int, lightness: Int }

// There's one for each tile of the largest cake, and no two look alike. Flavors that follow each
// other are mostly far apart in hue too, since their glaze will often touch. The first ten also
// differ to someone with red-green blindness, which leaves little room to adjust them.
const flavors = [
  Color { hue: 340, saturation: 78, lightness: 52 },  // Raspberry
  Color { hue: 34, saturation: 96, lightness: 50 },   // Mango
  Color { hue: 174, saturation: 66, lightness: 39 },  // Mint
  Color { hue: 268, saturation: 58, lightness: 57 },  // Violet
  Color { hue: 94, saturation: 42, lightness: 54 },   // Pistachio
  Color { hue: 212, saturation: 86, lightness: 57 },  // Blueberry
  Color { hue: 13, saturation: 86, lightness: 56 },   // Blood orange
  Color { hue: 320, saturation: 71, lightness: 68 },  // Rose
  Color { hue: 20, saturation: 48, lightness: 33 },   // Chocolate
  Color { hue: 192, saturation: 85, lightness: 52 },  // Curaçao
  Color { hue: 294, saturation: 54, lightness: 37 },  // Blackcurrant
  Color { hue: 60, saturation: 90, lightness: 42 },   // Lemon
  Color { hue: 240, saturation: 90, lightness: 40 },  // Butterfly pea
  Color { hue: 146, saturation: 56, lightness: 33 },  // Angelica
  Color { hue: 212, saturation: 84, lightness: 26 },  // Sloe
  Color { hue: 0, saturation: 90, lightness: 38 },    // Cherry
  Color { hue: 164, saturation: 78, lightness: 52 },  // Peppermint
  Color { hue: 224, saturation: 90, lightness: 52 },  // Cornflower
  Color { hue: 180, saturation: 84, lightness: 20 },  // Spirulina
  Color { hue: 4, saturation: 48, lightness: 68 },    // Guava
  Color { hue: 204, saturation: 90, lightness: 34 },  // Bilberry
  Color { hue: 70, saturation: 22, lightness: 65 },   // Sage
  Color { hue: 16, saturation: 42, lightness: 48 },   // Cinnamon
  Color { hue: 288, saturation: 24, lightness: 32 },  // Fig
  Color { hue: 112, saturation: 78, lightness: 54 },  // Lime
  Color { hue: 308, saturation: 24, lightness: 56 },  // Taro
  Color { hue: 120, saturation: 90, lightness: 20 },  // Basil
  Color { hue: 284, saturation: 90, lightness: 66 },  // Orchid
  Color { hue: 0, saturation: 78, lightness: 26 },    // Red velvet
  Color { hue: 224, saturation: 48, lightness: 68 },  // Lavender
  Color { hue: 261, saturation: 82, lightness: 54 },  // Ube
  Color { hue: 68, saturation: 24, lightness: 44 },   // Olive
  Color { hue: 316, saturation: 78, lightness: 54 },  // Dragon fruit
  Color { hue: 268, saturation: 24, lightness: 48 },  // Heather
  Color { hue: 328, saturation: 90, lightness: 30 },  // Beetroot
  Color { hue: 40, saturation: 91, lightness: 40 },   // Toffee
  Color { hue: 296, saturation: 78, lightness: 42 },  // Grape
  Color { hue: 196, saturation: 30, lightness: 44 },  // Juniper
  Color { hue: 264, saturation: 90, lightness: 32 },  // Elderberry
  Color { hue: 120, saturation: 84, lightness: 34 },  // Pandan
  Color { hue: 296, saturation: 90, lightness: 22 },  // Mulberry
  Color { hue: 52, saturation: 78, lightness: 26 },   // Fennel
  Color { hue: 328, saturation: 48, lightness: 46 },  // Plum
  Color { hue: 248, saturation: 42, lightness: 46 },  // Damson
  Color { hue: 44, saturation: 48, lightness: 20 },   // Molasses
]

// The first pour is number 0.
pub fn of_pour(number: Size) -> Color { flavors[number % flavors.size] }

// A negative amount darkens the color.
pub fn Color.lighter(self, amount: Int) -> Color {
  Color { ..self, lightness: (@lightness + amount).clamp(0, 100) }
}

// What the preview tints a tile with.
pub fn Color.pale(self) -> Color { Color { ..self, lightness: 80 } }

pub fn Color.css(self, opacity: F64 = 1.0) -> Text {
  "hsl({@hue} {@saturation}% {@lightness}% / {opacity})"
}
