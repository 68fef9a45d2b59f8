import ./helpers { ink_study, washes_in }

// A wash's shape is read just as a passage's is.
fn pixels_in(shape: Str, reserves: Str = "") -> List<u32> {
  study = ink_study(24, 16, "0 {shape}\n{reserves}")
  pixels_of(washes_in(study)[0].shape, Surface(study))
}

fn pixels_where(is_in: fn(Int, Int) -> Bool) -> List<u32> {
  List
    .filled_by(24 * 16, pixel => u32(pixel))
    .filter(pixel => is_in(Int(pixel) % 24, Int(pixel) / 24))
}

test "a passage is the pixels that whole-number geometry says, less the reserved ones" (
  center: (i8, i8),
  size: u8,
  corner: (i8, i8),
) {
  (cx, cy, radius) = (Int(center.0) / 4, Int(center.1) / 4, Int(size) / 8 + 1)
  (right, bottom) = (Int(corner.0) / 4, Int(corner.1) / 4)
  expect pixels_in("circle {cx},{cy} {radius}", "reserve rectangle -99,-99 {right},{bottom}")
    == pixels_where((x, y) => {
      (2 * (x - cx) + 1).pow(2) + (2 * (y - cy) + 1).pow(2) <= (2 * radius).pow(2)
        and not (x < right and y < bottom)
    })
}

test "a center that's on the edge is in the passage" {
  expect pixels_in("polygon 0,0 16,16 0,16") == pixels_where((x, y) => x <= y)
}

test "a passage ends at the paper's edges" {
  expect pixels_in("rectangle -9,-9 99,99") == pixels_where((_, _) => true)
  expect pixels_in("rectangle {each("24,0 99,16", "-9,0 0,16", "0,16 24,99", "0,-9 24,0")}") == []
}
