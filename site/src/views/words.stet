// Numbers as the page words them.

// A climb in centimeters a tick, as meters a second with its sign.
pub fn climb_text(climb: Int) -> Text {
  tenths = (climb.abs() + 5) / 10
  sign = if tenths == 0 { "" } else if climb > 0 { "+" } else { "−" }
  "{sign}{tenths / 10}.{tenths % 10}"
}

expect [-150, -4, 0, 138, 650].map(climb_text) == ["−1.5", "0.0", "0.0", "+1.4", "+6.5"]
