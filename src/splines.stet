// Smooth curves through points, as short straight pieces. They're centripetal Catmull-Rom splines,
// which don't overshoot or loop however unevenly the points are spaced.
import ./geometry { Corners, Point, Waypoints }

// How many straight pieces keep a span within about a tenth of a pixel of its curve, since the gap
// shrinks with the square of their number. A stroke's sides curve too, as its width swells. The
// number is even, so that the middle of the span is exact.
fn piece_count(length: F64, width: F64) -> Int {
  2 * ((2 * (length + width).sqrt()).to_int() else panic("lengths are finite")) + 4
}

// The curve's velocity as it leaves `start` for `end`. It halves the turn there, and is in
// proportion to this span, so that a long one before it can't carry the curve past `end`.
fn departure(before: Point, start: Point, end: Point) -> Point {
  (behind, ahead) = (start - before, end - start)
  if before == start { return ahead / 2 }

  share = behind.length().sqrt() / (behind.length().sqrt() + ahead.length().sqrt())
  (behind * (ahead.length() / behind.length()) + ahead) * share
}

// Adds the curve that runs from `start` up to `end`, leaving out `end` itself.
fn add_span(
  edit curve: List<Point>,
  before: Point,
  start: Point,
  end: Point,
  after: Point,
  width: F64,
) {
  start_bend = departure(before, start, end) - (end - start)
  end_bend = departure(after, end, start) - (start - end)
  pieces = piece_count((end - start).length(), width)
  for piece in 0..pieces {
    t = F64(piece) / F64(pieces)
    curve.push(start.mix(end, t) + start_bend.mix(end_bend, t) * (t * (1 - t)))
  }
}

// A point that's written twice running gives the curve no direction, so it counts once.
fn without_repeats(points: [Point]) -> List<Point> {
  var stops = copy points
  stops.dedup()
  stops
}

// A curve that comes back to its first point, whether or not that's also written last.
pub fn closed(points: Corners) -> Corners {
  var stops = without_repeats(points)
  if stops.size > 1 and stops.last() == stops[0] { stops.truncate(stops.size - 1) }

  count = stops.size
  var curve = List<Point>()
  for at, stop in stops {
    before = stops[(at + count - 1) % count]
    add_span(edit curve, before, stop, stops[(at + 1) % count], stops[(at + 2) % count], width: 0)
  }

  curve
}

// A curve from the first point to the last, for a brush of this width. If the points all coincide,
// it's one span of no length.
pub fn open(points: Waypoints, width: F64) -> Waypoints {
  stops = without_repeats(points)
  last = stops.size - 1
  var curve = List<Point>()
  for at in 0..max(last, 1) {
    (end, after) = (stops[min(at + 1, last)], stops[min(at + 2, last)])
    add_span(edit curve, stops[max(at - 1, 0)], stops[at], end, after, width)
  }

  curve.push(stops[last])
  curve
}
