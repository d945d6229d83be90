// The colors that stand for the sketch, the mark and each reading of the gauge.

// No reading has either of these.
pub const sketch_color = "#6a35d6"
pub const mark_color = "#3df5e0"

pub data Color { red: Int, green: Int, blue: Int }

data Stop { climb: Int, color: Color }

// Sinking is blue, holding level is white, and climbing runs through yellow to crimson.
const stops = [
  Stop { climb: -480, color: Color { red: 38, green: 74, blue: 170 } },
  Stop { climb: -240, color: Color { red: 66, green: 133, blue: 224 } },
  Stop { climb: 0, color: Color { red: 240, green: 244, blue: 240 } },
  Stop { climb: 160, color: Color { red: 255, green: 214, blue: 74 } },
  Stop { climb: 380, color: Color { red: 255, green: 128, blue: 32 } },
  Stop { climb: 560, color: Color { red: 222, green: 24, blue: 64 } },
]

pub fn color_of(climb: Int) -> Color {
  above = stops.find_where(stop => stop.climb >= climb) else return stops[stops.size - 1].color
  if above == 0 { return stops[0].color }

  (low, high) = (stops[above - 1], stops[above])
  (part, whole) = (climb - low.climb, high.climb - low.climb)
  Color {
    red: low.color.red + (high.color.red - low.color.red) * part / whole,
    green: low.color.green + (high.color.green - low.color.green) * part / whole,
    blue: low.color.blue + (high.color.blue - low.color.blue) * part / whole,
  }
}

pub fn Color.css(self) -> Text { "rgb({@red} {@green} {@blue})" }

expect color_of(80).css() == "rgb(247 229 157)"
expect color_of(-999) == color_of(-480) and color_of(999) == color_of(560)
