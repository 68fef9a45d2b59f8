import vectors { vec2 }

fn dabs_of(places: [(i8, i8, u8)]) -> List<Dab> {
  places.map(((x, y, radius)) => Dab { center: vec2(F64(x), F64(y)), radius: F64(radius) / 8 })
}

test "skipping pieces gives what measuring every piece would" (
  first: [(i8, i8, u8); 2],
  rest: List<(i8, i8, u8)>,
  place: (i8, i8),
  reach: u8,
) {
  dabs = dabs_of(first) + dabs_of(rest)
  point = vec2(F64(place.0) + each(0.0, 0.5), F64(place.1) + each(0.0, 0.5))
  var deepest = -F64.infinity(), crossings = 0
  for at in 1..dabs.size {
    deepest = max(deepest, piece_depth(dabs[at - 1], dabs[at], point))
    (start, end) = (dabs[at - 1].center, dabs[at].center)
    if (start.y > point.y) != (end.y > point.y)
        and start.x + (point.y - start.y) / (end.y - start.y) * (end.x - start.x) > point.x {
      crossings += 1
    }
  }

  (trail, most) = (Trail(dabs), F64(reach))
  expect trail.depth(point, -most, most).is_near(deepest.clamp(-most, most), 1e-9)
  expect trail.has_odd_crossings(point) == (crossings % 2 == 1)
}
