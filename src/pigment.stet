// The Kubelka-Munk model of a layer of paint, worked out separately for red, green and blue light.
import colors { Color }

// The fraction of red, green and blue light that a surface sends back, each from 0 to 1.
pub type Reflectance = [F64; 3]

// How a paint treats one color of light, for each unit of thickness. These are the model's K and S.
data Coefficients { absorption: F64, scattering: F64 }

pub type Pigment { channels: [Coefficients; 3] }

// What a layer does to one color of light, whatever is beneath it.
data Response { reflected: F64, transmitted: F64 }

pub type Layer { channels: [Response; 3] }

pub fn channels_of(color: Color) -> [u8; 3] { [color.red(), color.green(), color.blue()] }

// A level is on sRGB's scale from 0 to 255.
fn light_at(level: F64) -> F64 { colors.srgb_to_linear(level / 255) }

fn level_of(light: F64) -> u8 {
  u8((colors.linear_to_srgb(light) * 255).round().to_int(0, 255) else panic("light is from 0 to 1"))
}

pub fn reflectance_of(color: Color) -> Reflectance {
  [light_at(F64(color.red())), light_at(F64(color.green())), light_at(F64(color.blue()))]
}

pub fn color_of(reflectance: Reflectance) -> Color {
  colors.rgb(level_of(reflectance[0]), level_of(reflectance[1]), level_of(reflectance[2]))
}

// The color that these blend into from a distance, where it's their light that adds up.
pub fn average(samples: [Color]) -> Color? {
  claim if samples.is_empty() { result is none }

  if samples.is_empty() { return none }

  lights = List.filled_by(256, level => light_at(F64(level)))
  var total: Reflectance = [0, 0, 0]
  for sample in samples {
    for channel, level in channels_of(sample) { total[channel] += lights[level] }
  }

  count = F64(samples.size)
  color_of([total[0] / count, total[1] / count, total[2] / count])
}

// No paint can look lighter over black than it does over white.
pub fn is_possible(over_white: Color, over_black: Color) -> Bool {
  over_black.red() <= over_white.red()
    and over_black.green() <= over_white.green()
    and over_black.blue() <= over_white.blue()
}

// Solves the model for a layer of thickness 1 that has these levels over white and over black.
fn Coefficients.fit(over_white: u8, over_black: u8) -> Coefficients {
  // The solution is finite only if 0 < black < white < 1. A clear, an opaque or a pure white paint
  // sits on one of those bounds, so each level is moved inside, by too little to round differently.
  black = light_at(max(F64(over_black) - 0.1, 0.05))
  white = light_at(min(F64(over_white) + 0.1, 254.95))

  ratio = (1 - black) * (1 - white) / (2 * black)  // Absorption over scattering.
  b = (ratio * (ratio + 2)).sqrt()
  transmitted = ((white - black) * (1 - black)).sqrt()
  scattering = (b * black / transmitted).asinh() / b
  Coefficients { absorption: ratio * scattering, scattering }
}

// The usual formulas have sinh and cosh, which overflow for a thick layer. These are the same ones,
// divided through by the growing exponential.
fn Coefficients.response(self, thickness: F64) -> Response {
  a = 1 + @absorption / @scattering
  b = (a * a - 1).sqrt()
  decay = (-b * @scattering * thickness).exp()
  divisor = a * (1 - decay * decay) + b * (1 + decay * decay)
  Response { reflected: (1 - decay * decay) / divisor, transmitted: 2 * b * decay / divisor }
}

// Light that gets through bounces between the ground and the layer's underside any number of times.
fn Response.over(self, ground: F64) -> F64 {
  @reflected + @transmitted * @transmitted * ground / (1 - @reflected * ground)
}

pub fn Pigment.new(over_white: Color, over_black: Color) -> Pigment {
  require is_possible(over_white, over_black)

  red = Coefficients.fit(over_white.red(), over_black.red())
  green = Coefficients.fit(over_white.green(), over_black.green())
  blue = Coefficients.fit(over_white.blue(), over_black.blue())
  Pigment { channels: [red, green, blue] }
}

// A thickness of 1 is the paint as it was recorded.
pub fn Pigment.layer(self, thickness: F64) -> Layer {
  [red, green, blue] = @channels
  Layer { channels: [red.response(thickness), green.response(thickness), blue.response(thickness)] }
}

pub fn Layer.over(self, ground: Reflectance) -> Reflectance {
  [@channels[0].over(ground[0]), @channels[1].over(ground[1]), @channels[2].over(ground[2])]
}
