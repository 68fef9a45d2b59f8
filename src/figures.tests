// Writes shapes as a sheet has them. Each test draws its shapes from a type of its own, whose
// ranges suit what it's looking for, and makes Figures of them. N is the type of their coordinates.
pub type Figure<N: Shown + Copy> =
  | rectangle((N, N), (N, N))
  | circle((N, N), Int)
  | ellipse((N, N), Int, Int)
  | outline(List<(N, N)>, is_smooth: Bool)
  | stroke(Int, List<(N, N)>)

pub fn Figure.text(self) -> Text {
  match self {
    :rectangle(corner, opposite) => "rectangle {listed([corner, opposite])}"
    :circle(center, radius) => "circle {listed([center])} {radius}"
    :ellipse(center, across, down) => "ellipse {listed([center])} {across} {down}"
    :outline(places, is_smooth) => "{if is_smooth { "blob" } else { "polygon" }} {listed(places)}"
    :stroke(width, places) => "stroke {width} {listed(places)}"
  }
}

fn listed<N: Shown>(places: [(N, N)]) -> Text { places.map(((x, y)) => "{x},{y}").join(" ") }
