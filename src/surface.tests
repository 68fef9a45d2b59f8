import ./reading

fn surface_of(text: Str) -> Surface { Surface(reading.read_sheet(text)) }

// The average length of a bump and a hollow together, along rows or columns that are far apart.
fn bump_spacing(tooth: Int, is_across: Bool) -> F64 {
  paper = reading.read_sheet("paper 6000 6000 white tooth {tooth}").paper
  var crossings = 0
  for line in 0..40 {
    hollows = List.filled_by(1000, at => {
      (along, aside) = (F64(at * tooth) / 10, F64(5 * line * tooth))
      hollow_at(if is_across { vec2(along, aside) } else { vec2(aside, along) }, paper)
    })

    for at in 1..1000 {
      if hollows[at - 1] < 0 and hollows[at] >= 0 { crossings += 1 }
    }
  }

  F64(40 * 100 * tooth) / F64(crossings)
}

// The tooth sets the noise's grid, and a bump or a hollow comes out nearly 1.4 times as wide.
test "the paper's bumps grow in proportion to its tooth, in both directions" {
  tooth = each(1, 2, 3, 4, 10, 60, 6000)
  expect (bump_spacing(tooth, each(true, false)) / F64(tooth)).is_near(2.75, 0.2)
}

test "the paper has as much bump as hollow" {
  hollows = surface_of("paper 100 100 white").spots.map(spot => F64(spot.hollow))
  expect hollows.all(hollow => -1 <= hollow <= 1)
  expect (hollows.sum() / 10_000).is_near(0, 0.03)
}

test "a pixel's clearance is its distance from the nearest of the reserves, up to an edge's reach" {
  spots = surface_of("""
    paper 100 1 white
    reserve rectangle 30,-9 35,9
    reserve rectangle -9,-9 10,9
    reserve rectangle 50,-9 55,9
    """).spots
  expect [10, 19, 20, 40, 47, 75, 99].map(x => spots[x].clearance)
    == [0.5, 9.5, 9.5, 5.5, 2.5, 20.5, 24]
}
