import ./helpers { lapis_over_black, lapis_over_white }

fn gray(level: Int) -> Color { colors.rgb(u8(level), u8(level), u8(level)) }

fn look(paint: Pigment, thickness: F64, ground: Color) -> Color {
  color_of(paint.layer(thickness).over(reflectance_of(ground)))
}

test "every possible paint looks as it was recorded, over white and over black" {
  for white in 0..=255 {
    for black in 0..=white {
      paint = Pigment(gray(white), gray(black))
      expect look(paint, 1, gray(255)) == gray(white)
      expect look(paint, 1, gray(0)) == gray(black)
    }
  }
}

test "red, green and blue are kept apart" {
  lapis = Pigment(lapis_over_white, lapis_over_black)
  expect look(lapis, 1, gray(255)) == lapis_over_white
  expect look(lapis, 1, gray(0)) == lapis_over_black
}

test "a paint that's lighter over black in any channel is impossible" {
  expect is_possible(gray(9), gray(9))
  lighter = each(colors.rgb(10, 0, 0), colors.rgb(0, 10, 0), colors.rgb(0, 0, 10))
  expect not is_possible(gray(9), lighter)
}

test "a layer with no thickness leaves the ground as it was" (a: u8, b: u8, ground: u8) {
  expect look(Pigment(gray(max(a, b)), gray(min(a, b))), 0, gray(ground)) == gray(ground)
}

test "a layer never gives out more light than it gets" (a: u8, b: u8, hundredths: u32) {
  response = Coefficients.fit(max(a, b), min(a, b)).response(F64(hundredths) / 100)
  expect response.reflected >= 0 and response.transmitted >= 0
  expect response.reflected + response.transmitted <= 1
}

// Kubelka and Munk's differential equation, dR/dx = S(1 - R)² - 2KR, taken in many small steps.
test "a layer follows the model's differential equation" (a: u8, b: u8, ground: u8, percent: u8) {
  paint = Coefficients.fit(max(a, b), min(a, b))
  thickness = F64(percent) / 100
  steps = 20_000
  step = thickness / F64(steps)
  var light = F64(ground) / 255
  for _ in 0..steps {
    // The scattering term is implicit, which keeps the steps stable for a dense white paint.
    scattered = paint.scattering * (1 - light) * step
    light = (light + scattered) / (1 + scattered + 2 * paint.absorption * step)
  }

  expect paint.response(thickness).over(F64(ground) / 255).is_near(light, 0.001)
}

test "blue glazed over yellow makes green" {
  yellow = Pigment(colors.rgb(250, 220, 40), colors.rgb(30, 25, 5))
  blue = Pigment(colors.rgb(40, 150, 210), colors.rgb(2, 10, 20))
  mixed = color_of(blue.layer(1).over(yellow.layer(1).over(reflectance_of(gray(255)))))
  expect mixed.green() > 2 * Int(mixed.red()) and mixed.green() > 2 * Int(mixed.blue())
}

expect average([]) is none
expect average([gray(0), gray(255)]) == gray(0xbc)
expect average([colors.rgb(255, 0, 0), colors.rgb(0, 0, 255)]) == colors.rgb(0xbc, 0, 0xbc)

test "one color averages to itself" {
  for level in 0..=255 { expect average(List.filled(999, gray(level))) == gray(level) }
}

// This has sRGB's published formula, and none of the program's.
fn linear(level: F64) -> F64 {
  share = level / 255
  if share <= 0.04045 { share / 12.92 } else { ((share + 0.055) / 1.055).pow(2.4) }
}

test "an average is the level that's nearest to the mean of the light" (
  first: [u8; 3],
  rest: List<[u8; 3]>,
) {
  samples = rest + [first]
  found = average(samples.map(sample => colors.rgb(sample[0], sample[1], sample[2])))
  for channel, level in channels_of(found else panic("there are samples")) {
    mean = samples.sum(sample => linear(F64(sample[channel]))) / F64(samples.size)
    expect linear(F64(level) - 0.500001) <= mean <= linear(F64(level) + 0.500001)
  }
}
