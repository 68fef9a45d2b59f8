const black = colors.rgb(0, 0, 0)

// Oklab's published coordinates for red are (0.62796, 0.22486, 0.12585), which is 0.6788 from 0.
test "known distances" {
  expect tenths_apart(black, colors.rgb(255, 255, 255)) == 1000
  expect tenths_apart(black, colors.rgb(255, 0, 0)) == 679
}

test "only the very same color is no distance away" (red: u8, green: u8, blue: u8) {
  color = colors.rgb(red, green, blue)
  expect tenths_apart(color, color) == 0
  for neighbor in [
    colors.rgb(red ^ 1, green, blue),
    colors.rgb(red, green ^ 1, blue),
    colors.rgb(red, green, blue ^ 1),
  ] {
    expect tenths_apart(color, neighbor) > 0
  }
}
