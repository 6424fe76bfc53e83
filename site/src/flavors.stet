// The color of each pour.

pub data Color { hue: Int, saturation: Int, lightness: Int }

// Flavors that follow each other are far apart in hue, since their glaze will often touch.
const flavors = [
  Color { hue: 340, saturation: 78, lightness: 52 },  // Raspberry
  Color { hue: 36, saturation: 96, lightness: 52 },   // Mango
  Color { hue: 174, saturation: 66, lightness: 39 },  // Mint
  Color { hue: 266, saturation: 62, lightness: 60 },  // Violet
  Color { hue: 88, saturation: 52, lightness: 46 },   // Pistachio
  Color { hue: 212, saturation: 76, lightness: 53 },  // Blueberry
  Color { hue: 13, saturation: 86, lightness: 56 },   // Blood orange
  Color { hue: 318, saturation: 72, lightness: 68 },  // Rose
  Color { hue: 20, saturation: 48, lightness: 33 },   // Chocolate
  Color { hue: 192, saturation: 78, lightness: 55 },  // Curaçao
  Color { hue: 294, saturation: 54, lightness: 37 },  // Blackcurrant
  Color { hue: 146, saturation: 56, lightness: 33 },  // Angelica
]

// The first pour is number 0. When the flavors run out, they come round again in a darker shade.
pub fn of_pour(number: Size) -> Color {
  flavor = flavors[number % flavors.size]
  round = number / flavors.size
  Color { ..flavor, hue: flavor.hue + 7 * round, lightness: flavor.lightness - 7 * round }
}

// A negative amount darkens the color.
pub fn Color.lighter(self, amount: Int) -> Color {
  Color { ..self, lightness: (@lightness + amount).clamp(0, 100) }
}

pub fn Color.css(self, opacity: F64 = 1.0) -> Text {
  "hsl({@hue} {@saturation}% {@lightness}% / {opacity})"
}
