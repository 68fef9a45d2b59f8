// How different two colors look. It's their distance in Oklab, where black to white is 100 points.
import colors { Color }

// Coordinates are whole numbers, so that comparing and rounding distances is exact.
const units_per_point = 1000
const units_per_tenth = units_per_point / 10

type Coordinate = Int where -200 * units_per_point <= it <= 200 * units_per_point

pub data Oklab { lightness: Coordinate, a: Coordinate, b: Coordinate }

fn coordinate(value: F64) -> Coordinate {
  limit = 200 * units_per_point
  (value * 100 * F64(units_per_point)).round().to_int(-limit, limit) else panic("Oklab is within 2")
}

pub fn Oklab.new(color: Color) -> Oklab {
  (lightness, a, b) = color.to_oklab()
  Oklab { lightness: coordinate(lightness), a: coordinate(a), b: coordinate(b) }
}

pub fn Oklab.squared_distance(self, other: Oklab) -> Size {
  (lightness, a, b) = (@lightness - other.lightness, @a - other.a, @b - other.b)
  lightness * lightness + a * a + b * b
}

// In tenths of a point. It's rounded up, so that a miss is never shown as less than it is.
pub fn tenths_apart(one: Color, other: Color) -> Size {
  spec exact = Oklab(one).squared_distance(Oklab(other))
  claim (result * units_per_tenth) * (result * units_per_tenth) >= exact
  claim result == 0 or ((result - 1) * units_per_tenth) * ((result - 1) * units_per_tenth) < exact

  squared = Oklab(one).squared_distance(Oklab(other))
  if squared == 0 { 0 } else { (squared - 1).isqrt() / units_per_tenth + 1 }
}
