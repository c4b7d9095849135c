import colors { Color }

// The color that's a fraction of the way along a gradient whose stops are evenly spaced.
pub fn blend(stops: [Color], fraction: F64) -> Color {
  require stops.size >= 2

  position = fraction.clamp(0.0, 1.0) * F64(stops.size - 1)
  index = position.floor().to_int_clamped(0, stops.size - 2)
  along = position - F64(index)
  (from, to) = (stops[index].to_oklab(), stops[index + 1].to_oklab())
  colors.oklab(mix(from.0, to.0, along), mix(from.1, to.1, along), mix(from.2, to.2, along))
}

fn mix(from: F64, to: F64, along: F64) -> F64 { from + (to - from) * along }

test "a blend passes through each stop, and stays at the last" {
  stops = [colors.rgb(10, 20, 90), colors.rgb(200, 60, 90), colors.rgb(250, 220, 120)]
  expect [0.0, 0.5, 7.0].map(fraction => blend(stops, fraction)) == stops
}
