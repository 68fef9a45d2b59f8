const black = colors.rgb(0, 0, 0)

// Oklab's published coordinates for red are (0.62796, 0.22486, 0.12585), which is 0.6788 from 0.
test "known distances" {
  expect tenths_apart(black, colors.rgb(255, 255, 255)) == 1000
  expect tenths_apart(black, colors.rgb(255, 0, 0)) == 679
}

test "only the very same color is no distance away" (red: u8, green: u8, blue: u8) {
  color = colors.rgb(red, green, blue)
  expect tenths_apart(color, color) == 0
  for neighbor in [
    colors.rgb(red ^ 1, green, blue),
    colors.rgb(red, green ^ 1, blue),
    colors.rgb(red, green, blue ^ 1),
  ] {
    expect tenths_apart(color, neighbor) > 0
  }
}

// Oklab from Björn Ottosson's published matrices, with none of the program's rounding.
fn published_oklab(levels: [u8; 3]) -> List<F64> {
  lights = levels.map(level => {
    value = F64(level) / 255
    if value <= 0.04045 { value / 12.92 } else { ((value + 0.055) / 1.055).pow(2.4) }
  })

  cones = [
    [0.4122214708, 0.5363325363, 0.0514459929],
    [0.2119034982, 0.6806995451, 0.1073969566],
    [0.0883024619, 0.2817188376, 0.6299787005],
  ].map(row => dot(row, lights).cbrt())
  [
    [0.2104542553, 0.7936177850, -0.0040720468],
    [1.9779984951, -2.4285922050, 0.4505937099],
    [0.0259040371, 0.7827717662, -0.8086757660],
  ].map(row => 100 * dot(row, cones))
}

fn dot(one: [F64], other: [F64]) -> F64 {
  one[0] * other[0] + one[1] * other[1] + one[2] * other[2]
}

// Each of a color's three coordinates is rounded to a thousandth of a point, which can change a
// distance by up to 0.0018.
test "a miss is the published distance, rounded up to a tenth" (one: [u8; 3], other: [u8; 3]) {
  (from, to) = (published_oklab(one), published_oklab(other))
  gap = List.filled_by(3, at => from[at] - to[at])
  distance = dot(gap, gap).sqrt()
  tenths =
    tenths_apart(colors.rgb(one[0], one[1], one[2]), colors.rgb(other[0], other[1], other[2]))
  expect distance - 0.0018 <= F64(tenths) / 10 < distance + 0.1018
}
