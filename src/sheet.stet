// What the painter writes down: her paper, her paints, and what she wants to try with them.
import colors { Color }
import ./geometry { Point }
import ./pigment
import ./shapes { Shape }

// The largest side covers A3 at 300 dots an inch. The whole painting is held in memory.
pub const max_side = 6000

pub type Side = Int where 1 <= it <= max_side

// As a strength, 100 is the paint as it was recorded and 0 is clear water.
pub type Percent = Int where 0 <= it <= 100

// How coarse the paper is, in pixels. Its bumps are a little wider than this.
pub type Tooth = Int where 1 <= it <= max_side

pub const default_tooth = 3

pub data Paper { width: Side, height: Side, color: Color, tooth: Tooth = default_tooth }

pub data Paint {
  name: Text,
  over_white: Color,
  over_black: Color,
  granulation: Percent = 0,  // How strongly its grains sink into the paper's hollows.
  is_owned: Bool = true,
  line: Int,  // Where it's listed. A plan may have to move it up.
} where pigment.is_possible(over_white, over_black)

pub data Wash {
  paint: Paint,
  strength: Percent,
  bottom_strength: Percent,  // A graded wash goes from `strength` at its top to this.
  softness: Size,  // On wet paper the edge fades out over this many pixels, and leaves no rim.
  shape: Shape,
}

pub const recipes_per_target = 3

pub type RecipeNumber = Int where 1 <= it <= recipes_per_target

// Which of a passage's recipes to lay on it, and how soft its washes are. A plan ends each of
// them with the wording, which is her own words for the softness and the shape.
pub data Glaze { recipe: RecipeNumber, softness: Size, wording: Text }

// A part of the painting. Some mistakes in it only show as it's painted, so it keeps its line.
pub data Passage { shape: Shape, line: Int, glaze: Glaze? = none }

// With no passage, its recipes are for bare paper. A glaze is a target that also lays one of them.
pub data Target { name: Text, color: Color, passage: Passage? = none }

pub type Step = wash(Wash) | target(Target)

pub data Sheet {
  paper: Paper,
  paints: List<Paint> = [],
  reserves: List<Shape> = [],
  steps: List<Step> = [],  // In the order that they're listed.
}

pub fn Sheet.targets(self) -> List<Target> {
  @steps.filter_map(step => if step is :target(target) { target } else { none })
}

pub fn Paint.pigment(self) -> pigment.Pigment { pigment.Pigment(@over_white, @over_black) }

// Pixels are numbered row by row, from the top left.
pub fn Paper.pixel_count(self) -> Int { @width * @height }

pub fn Paper.center_of(self, pixel: Int) -> Point {
  geometry.pixel_center(pixel % @width, pixel / @width)
}

pub spec fn Sheet.is_reserved(self, pixel: Int) -> Bool {
  any reserve in @reserves { reserve.covers(@paper.center_of(pixel)) }
}
