import math { tau }
import vectors { vec2 }
import ./figures { Figure }
import ./helpers { lapis, lapis_over_black, lapis_over_white, washes_in }
import ./previewing
import ./reading

const paints = """
  {lapis}
  paint chalk over-white #ffffff over-black #e0e0e0
  """

const cream = colors.rgb(0xfd, 0xf8, 0xee)
const white = colors.rgb(0xff, 0xff, 0xff)

fn paint(sheet: Sheet) -> Painting { previewing.preview(sheet).painting }

fn painted(paper: Str, entries: Str) -> Painting {
  paint(reading.read_sheet("paper {paper}\n{paints}\n{entries}"))
}

fn Painting.at(self, x: Int, y: Int) -> Color { @pixels[y * @paper.width + x] }

test "a wash at full strength looks as its paint was recorded" {
  wash = "wash lapis 100 rectangle -99,-99 99,99"
  expect pigment.average(painted("9 7 white", wash).pixels) == lapis_over_white
  expect pigment.average(painted("9 7 black", wash).pixels) == lapis_over_black
}

// How much darker a wash's red is in the paper's hollows than on its bumps.
fn speckle(granulation: Int) -> Int {
  sheet = reading.read_sheet("""
    paper 60 60 white
    {lapis} granulation {granulation}
    wash lapis 30 rectangle -99,-99 199,199
    """)
  var hollows = List<Int>(), bumps = List<Int>()
  pixels = paint(sheet).pixels
  for at, spot in Surface(sheet).spots {
    if spot.hollow > 0.5 { hollows.push(pixels[at].red()) }
    if spot.hollow < -0.5 { bumps.push(pixels[at].red()) }
  }

  bumps.sum() / bumps.size - hollows.sum() / hollows.size
}

test "heavy grains sink into the hollows, and fine ones hardly do" {
  expect speckle(100) > 40
  expect speckle(0) < 10
}

test "a wash colors its own shape, and the rest stays paper" {
  picture = painted("60 40 #fdf8ee", "wash lapis 50 circle 45,12 8")
  expect picture.at(45, 12).red() < 150
  expect [(12, 12), (45, 30), (0, 0), (59, 39)].all(((x, y)) => picture.at(x, y) == cream)
}

test "clear water, and a wash that misses the paper, change nothing" {
  wash = each("0 circle 5,5 9", "80 circle -50,5 9", "80 circle 5,900 9", "80 circle 900,-900 9")
  expect painted("9 9 #fdf8ee", "wash lapis {wash}").pixels.all(color => color == cream)
}

test "a later wash lies on top of an earlier one" {
  blue = "wash lapis 100 rectangle -99,-99 99,99\n"
  chalky = "wash chalk 100 rectangle -99,-99 99,99\n"
  expect painted("1 1 white", blue + chalky).at(0, 0).red() >= 0xe0
  expect painted("1 1 white", chalky + blue).at(0, 0) == lapis_over_white
}

test "exactly the reserved pixels stay paper, wherever the reserve is listed" (
  corner: (i8, i8),
  opposite: (i8, i8),
  is_first: Bool,
) {
  (x1, y1, x2, y2) = (corner.0 / 4, corner.1 / 4, opposite.0 / 4, opposite.1 / 4)
  reserve = "reserve rectangle {x1},{y1} {x2},{y2}\n"
  washes = "wash lapis 100 rectangle -99,-99 99,99\nwash chalk 30 circle 9,9 12\n"
  picture = painted("24 16 #fdf8ee", if is_first { reserve + washes } else { washes + reserve })
  for y in 0..16 {
    for x in 0..24 {
      is_reserved = min(x1, x2) <= x < max(x1, x2) and min(y1, y2) <= y < max(y1, y2)
      expect (picture.at(x, y) == cream) == is_reserved
    }
  }
}

test "a PPM has its size, and then each pixel's red, green and blue" {
  pixels: List<Color> = [colors.rgb(1, 2, 3), colors.rgb(4, 5, 6)]
  expect Painting { ..painted("2 1 white", ""), pixels }.ppm()
    == concat(["P6\n2 1\n255\n", "\u{1}\u{2}\u{3}\u{4}\u{5}\u{6}"])
}

// The average red of each row, from the top.
fn Painting.row_reds(self) -> List<Int> {
  @pixels.chunks(@paper.width).map(row => row.sum(color => Int(color.red())) / row.size)
}

test "a wash dries darker along its edge, and around a reserve" {
  entries = each(
    "wash lapis 30 rectangle -99,20 999,999",
    "wash lapis 30 rectangle -99,-99 999,999\nreserve rectangle -99,-99 999,20",
  )
  reds = painted("300 80 white", entries).row_reds()
  expect reds[15] == 255
  expect reds[21] < reds[70] - 15
}

test "a wash that runs off the paper has no dark edge there" {
  reds = painted("300 20 white", "wash lapis 30 rectangle -99,-99 999,999").row_reds()
  expect (reds[0] - reds[10]).abs() <= 2
}

test "a graded wash goes from its first strength to its second" {
  reds = painted("200 100 white", "wash lapis 60 to 0 rectangle -99,0 999,100").row_reds()
  expect reds[10] < reds[35] < reds[60] < reds[85] < reds[99]
  expect reds[99] > 245
}

test "a soft wash fades out past its shape, with no rim" {
  reds = painted("600 100 white", "wash lapis 30 soft 20 rectangle -99,40 999,999").row_reds()
  expect reds[15] == 255
  expect reds[30] > reds[35] > reds[40] > reds[45] > reds[50]
  expect reds[37] < 245
}

test "a soft wash stops at a reserve" {
  picture =
    painted("40 40 #fdf8ee", "wash lapis 90 soft 30 circle 20,20 20\nreserve circle 20,20 5")
  expect picture.at(20, 20) == cream and picture.at(24, 20) == cream
  expect picture.at(26, 20) != cream
}

// Points are small, so that shapes overlap each other and the paper, and often collapse to a line.
type Near = Int where -8 <= it <= 24
type Length = Int where 1 <= it <= 1_000_000

type AnyShape =
  | oval((Near, Near), Length, Length)
  | outline([(Near, Near); 4], Bool)
  | line([(Near, Near); 2], Length)

fn AnyShape.figure(self) -> Figure<Near> {
  match self {
    :oval(center, across, down) => :ellipse(center, across, down)
    :outline(points, is_smooth) => :outline(points, is_smooth)
    :line(points, width) => :stroke(width, points)
  }
}

data AnyWash {
  grays: (u8, u8),
  granulation: sheet.Percent,
  strengths: (sheet.Percent, sheet.Percent),
  softness: Length?,
  shape: AnyShape,
}

fn AnyWash.text(self, name: Str) -> Text {
  (light, dark) = (Int(max(@grays.0, @grays.1)).hex(2), Int(min(@grays.0, @grays.1)).hex(2))
  soft = @softness.map(width => "soft {width}") else ""
  """
    paint {name} over-white #{light.repeat(3)} over-black #{dark.repeat(3)} granulation {@granulation}
    wash {name} {@strengths.0} to {@strengths.1} {soft} {@shape.figure().text()}
    """
}

test "any washes can be painted on any paper, and the saved file keeps the reserve bare" (
  washes: [AnyWash; 3],
  reserve: AnyShape,
  color: (u8, u8, u8),
  tooth: sheet.Tooth,
) {
  var lines: List<Text> = ["paper 16 12 rgb({color.0},{color.1},{color.2}) tooth {tooth}"]
  lines.push("reserve {reserve.figure().text()}")
  for at, wash in washes { lines.push(wash.text("paint{at}")) }
  study = reading.read_sheet(lines.join("\n"))
  file = paint(study).ppm()
  pixels = file.strip_prefix("P6\n16 12\n255\n") else panic("the header is wrong")
  expect pixels.size == 16 * 12 * 3
  for pixel in 0..16 * 12 {
    if study.reserves[0].depth(study.paper.center_of(pixel)) > 0 {
      expect pixels[3 * pixel..3 * pixel + 3] == [color.0, color.1, color.2]
    }
  }
}

type Radius = Int where 1 <= it <= 16

// The reserves whose pixels can be worked out in whole numbers, without any of shapes.stet.
type Mask =
  | rectangle((Near, Near), (Near, Near))
  | circle((Near, Near), Radius)
  | ellipse((Near, Near), Radius, Radius)
  | triangle([(Near, Near); 3])

fn Mask.figure(self) -> Figure<Near> {
  match self {
    :rectangle(corner, opposite) => :rectangle(corner, opposite)
    :circle(center, radius) => :circle(center, radius)
    :ellipse(center, across, down) => :ellipse(center, across, down)
    :triangle(corners) => :outline(corners, is_smooth: false)
  }
}

// Whether the center of the pixel at x, y is inside the mask or on its edge. Lengths are doubled,
// which makes that center a whole number.
fn Mask.hides(self, x: Int, y: Int) -> Bool {
  match self {
    :rectangle((x1, y1), (x2, y2)) =>
      min(x1, x2) <= x < max(x1, x2) and min(y1, y2) <= y < max(y1, y2)
    :circle(center, radius) => Mask.ellipse(center, radius, radius).hides(x, y)
    :ellipse((center_x, center_y), across, down) => ((2 * (x - center_x) + 1) * down).pow(2)
        + ((2 * (y - center_y) + 1) * across).pow(2)
      <= (2 * across * down).pow(2)
    :triangle([a, b, c]) => {
      sides = [(a, b), (b, c), (c, a)].map((((x1, y1), (x2, y2))) => {
        (x2 - x1) * (2 * (y - y1) + 1) - (y2 - y1) * (2 * (x - x1) + 1)
      })

      // A triangle that has collapsed to a line ends at its corners.
      is_within_reach = min(a.0, min(b.0, c.0)) <= x < max(a.0, max(b.0, c.0))
        and min(a.1, min(b.1, c.1)) <= y < max(a.1, max(b.1, c.1))
      is_within_reach and (sides.all(side => side >= 0) or sides.all(side => side <= 0))
    }
  }
}

fn expect_only_masks_bare(masks: [Mask]) {
  reserves = masks.map(mask => "reserve {mask.figure().text()}").join("\n")
  picture = painted("23 19 #fdf8ee", "wash lapis 100 rectangle -99,-99 99,99\n{reserves}")
  for y in 0..19 {
    for x in 0..23 {
      expect (picture.at(x, y) == cream) == masks.any(mask => mask.hides(x, y))
    }
  }
}

test "every reserve stays bare, however many there are, and nothing else does" (masks: List<Mask>) {
  expect_only_masks_bare(masks)
}

test "each of many reserves stays bare" {
  expect_only_masks_bare(List.filled_by(100, at => Mask.circle((at % 10 * 2 + 1, at / 10 * 2), 1)))
}

test "a pixel whose center is just on a reserve's slanted side stays bare" {
  expect_only_masks_bare([:triangle([(0, 0), (15, 23), (-7, 1)])])
}

// Judges by eye, as it were: each pixel's red says how thick its paint is, to within a few grains.
test "the picture shows as much pigment as was poured, even where it heaps up" {
  (strength, shape) = each((100, "circle 40,40 30"), (100, "circle 0,0 999"), (7, "circle 9,9 50"))
  study = reading.read_sheet("""
    paper 80 80 white
    paint slate over-white #808080 over-black black granulation 100
    wash slate {strength} {shape}
    reserve circle 30,30 6
    """)
  slate = study.paints[0].pigment()
  reds = List.filled_by(4000, grains => {
    pigment.color_of(slate.layer(F64(grains) / 1000).over([1, 1, 1])).red()
  })

  seen = paint(study).pixels.filter(color => color != study.paper.color).sum(color => {
    fewest = reds.partition_point(red => red > color.red())
    most = reds.partition_point(red => red >= color.red()) - 1
    F64(fewest + most) / 2
  })

  poured = pouring.pour(washes_in(study)[0], Surface(study), order: 0).sum(cell => F64(cell.grains))
  expect (seen / poured).is_near(1, 0.001)
}

test "the paper's tooth sets how coarse the grain is in the picture" {
  roughness = [3, 6, 12, 24].map(tooth => {
    reds = painted(
      "80 80 white tooth {tooth}",
      "paint grit over-white #246 over-black black granulation 100\nwash grit 30 circle 0,0 999",
    ).pixels.map(color => Int(color.red()))
    reds.chunks(2).list().sum(pair => (pair[0] - pair[1]).abs())
  })

  for at in 1..4 { expect 3 * roughness[at] < 2 * roughness[at - 1] }
}

test "a soft wash dries with a rim around a reserve" {
  entries = "wash lapis 30 soft 20 rectangle -99,-99 999,999\nreserve rectangle -99,-99 999,20"
  reds = painted("300 80 white", entries).row_reds()
  expect reds[21] < reds[70] - 15
}

test "a blob and a stroke are reserved along with the other shapes" {
  picture = painted(
    "60 40 #fdf8ee",
    """
      reserve circle 5,5 3
      reserve blob 20,5 35,5 35,20 20,20
      wash lapis 100 circle 0,0 999
      reserve stroke 6 5,32 55,32
      """,
  )
  expect [(5, 5), (27, 12), (27, 3), (30, 29), (30, 34), (8, 31)].all(
    ((x, y)) => picture.at(x, y) == cream
  )
  expect [(27, 2), (18, 3), (30, 28), (30, 35), (8, 29), (57, 32)].all(
    ((x, y)) => picture.at(x, y) != cream
  )
}

test "more granulation gives more speckle" {
  speckles = [0, 25, 50, 75, 100].map(granulation => speckle(granulation))
  for at in 1..5 { expect speckles[at] > speckles[at - 1] + 5 }
}

test "a stroke ends at its last point, even if the one before is close by" {
  picture = painted("800 40 #fdf8ee", "wash lapis 50 stroke 16 40,20 700,20 720,20")
  expect picture.at(700, 20) != cream
  expect picture.at(740, 20) == cream
}

test "a blob has a round end, and no horns, where its points are close together" {
  picture = painted("700 140 #fdf8ee", "wash lapis 50 blob 60,20 600,20 610,35 600,50 60,120")
  expect picture.at(600, 35) != cream
  for y in 0..140 { expect picture.at(622, y) == cream }
}

test "a thin reserved stroke leaves a bare glint, and not a dark line" {
  picture = painted("200 40 white", "wash lapis 50 circle 0,0 999\nreserve stroke 1 10,20 190,20")
  for x in 10..190 {
    expect [18, 19, 20, 21].map(y => picture.at(x, y) == white) == [false, true, true, false]
  }
}

test "a wider reserved stroke is bare at its tips too" {
  picture = painted("200 40 white", "wash lapis 50 circle 0,0 999\nreserve stroke 2 10,20 190,20")
  for x in 10..190 {
    expect picture.at(x, 19) == white and picture.at(x, 20) == white
  }
}

fn Painting.distance_from_middle(self, pixel: Int) -> F64 {
  (@paper.center_of(pixel) - vec2(F64(@paper.width), F64(@paper.height)) / 2).length()
}

test "all of a traced reserve stays bare" {
  set_time_limit(120s)
  points = List.filled_by(400, at => {
    angle = tau * F64(at) / 400
    "{(300 + 280 * angle.cos()).round()},{(300 + 280 * angle.sin()).round()}"
  })

  picture =
    painted("600 600 white", "wash lapis 50 circle 0,0 999\nreserve blob {points.join(" ")}")
  for pixel, color in picture.pixels {
    distance = picture.distance_from_middle(pixel)
    if distance <= 278 { expect color == white }
    if distance >= 282 { expect color != white }
  }
}

test "a wide soft wash fades over its whole width, and then ends" {
  set_time_limit(120s)
  picture = painted("600 600 white", "wash lapis 50 soft 120 circle 300,300 150")
  expect picture.at(300, 115) != white
  for pixel, color in picture.pixels {
    if picture.distance_from_middle(pixel) > 275 { expect color == white }
  }
}

test "a soft wash can be graded" {
  picture = painted("300 300 white", "wash lapis 80 to 0 soft 20 rectangle 50,50 250,250")
  reds = [80, 220].map(
    y => picture.pixels[300 * y + 100..300 * y + 200].sum(color => F64(color.red())) / 100
  )
  expect reds[0].is_near(69, 3) and reds[1].is_near(205, 3)
}

test "a canvas shows each pixel as it would be saved so far" {
  study = reading.read_sheet("""
    paper 30 20 #fdf8ee
    {paints}
    wash lapis 50 circle 10,10 8
    wash chalk 40 circle 18,10 8
    """)
  var canvas = Canvas(study)
  canvas.lay(washes_in(study)[0])
  expect List.filled_by(30 * 20, pixel => canvas.color_at(pixel))
    == painted("30 20 #fdf8ee", "wash lapis 50 circle 10,10 8").pixels

  canvas.lay(washes_in(study)[1])
  expect canvas.painting().pixels == paint(study).pixels
}

test "a sliver of a reserve has a rim along its bare half, and no line along the other" {
  wash = "wash lapis 50 circle 0,0 999"
  plain = painted("200 40 white", wash)
  picture = painted("200 40 white", "{wash}\nreserve polygon 10,20 190,20 190,21")
  for x in 0..200 {
    expect (picture.at(x, 20) == white) == (100 <= x < 190)
    for y in [19, 20, 21] {
      darkening = Int(plain.at(x, y).red()) - Int(picture.at(x, y).red())
      if x < 90 { expect darkening <= 2 }
      if 100 <= x < 190 and y != 20 { expect darkening > 25 }
    }
  }
}
