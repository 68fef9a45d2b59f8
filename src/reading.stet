// Reads a sheet from its text, which has one entry on each line.
import vectors { vec2 }
import ./pigment
import ./shapes { Shape }
import ./sheet {
  Glaze, Paint, Paper, Passage, Sheet, Target, Wash, default_tooth, max_side, recipes_per_target,
}
import ./words { Problem, Words, max_length, unexpected }

// This is just over a pixel's diagonal, so the stroke covers the center of each pixel that its
// middle line crosses.
const least_reserved_stroke_width = 1.5

pub data Mistake { line: Int, message: Text }

table Entry | form: Str {
  paper     | "paper WIDTH HEIGHT COLOR [tooth SIZE]"
  paint     | "paint NAME over-white COLOR over-black COLOR [granulation PERCENT] [unowned]"
  wash      | "wash PAINT STRENGTH [to STRENGTH] [soft WIDTH] SHAPE"
  reserve   | "reserve SHAPE"
  target    | "target NAME COLOR [over SHAPE]"
  glaze     | "glaze NAME COLOR [recipe N] [soft WIDTH] SHAPE"
}

type ShapeKind = rectangle | circle | ellipse | polygon | blob | stroke

fn one_of(names: [Str]) -> Text {
  "{names[..names.size - 1].join(", ")} or {names[names.size - 1]}"
}

fn read_shape(edit line: Words, least_stroke_width: F64 = 0) -> Shape {
  wanted = one_of(ShapeKind.all.map(kind => kind.name))
  word = line.next(wanted)
  match ShapeKind.from_name(word) else fail unexpected(word, wanted) {
    :rectangle => shapes.rectangle(line.point(), line.point())
    :circle => {
      center = line.point()
      radius = line.length("a radius")
      shapes.ellipse(center, vec2(radius, radius))
    }
    :ellipse => shapes.ellipse(line.point(), vec2(line.length("a radius"), line.length("a radius")))
    :polygon => shapes.polygon(line.points(at_least: 3))
    :blob => shapes.blob(line.points(at_least: 3))
    :stroke => shapes.stroke(line.length("a width"), line.points(at_least: 2), least_stroke_width)
  }
}

fn read_paper(edit line: Words) -> Paper {
  width = line.number("a width", 1, max_side)
  height = line.number("a height", 1, max_side)
  color = line.color()
  Paper { width, height, color, tooth: line.option("tooth", 1, max_side) else default_tooth }
}

fn read_paint(edit line: Words, line_number: Int, earlier: [Paint]) -> Paint {
  name = line.name()
  if earlier.any(paint => paint.name == name) {
    fail Problem { message: "there's already a paint named '{name}'" }
  }

  line.keyword("over-white")
  over_white = line.color()
  line.keyword("over-black")
  over_black = line.color()
  if not pigment.is_possible(over_white, over_black) {
    fail Problem {
      message: "a paint can't show more red, green or blue over black than over white",
    }
  }

  granulation = line.option("granulation", 0, 100) else 0
  is_owned = not line.accept("unowned")
  Paint { name, over_white, over_black, granulation, is_owned, line: line_number }
}

fn read_wash(edit line: Words, paints: [Paint]) -> Wash {
  name = line.name()
  paint = paints.first_where(each_paint => each_paint.name == name)
    else fail Problem { message: "no paint named '{name}' is listed above" }
  strength = line.number("a strength", 0, 100)
  bottom_strength = line.option("to", 0, 100) else strength
  softness = line.option("soft", 1, max_length) else 0
  Wash { paint, strength, bottom_strength, softness, shape: read_shape(edit line) }
}

fn read_target(edit line: Words, line_number: Int) -> Target {
  var target = Target { name: line.name(), color: line.color() }
  if line.accept("over") {
    target.passage = Passage { shape: read_shape(edit line), line: line_number }
  }

  target
}

fn read_glaze(edit line: Words, line_number: Int) -> Target {
  (name, color) = (line.name(), line.color())
  recipe = line.option("recipe", 1, recipes_per_target) else 1
  wording = line.rest()
  glaze = Glaze { recipe, softness: line.option("soft", 1, max_length) else 0, wording }
  Target {
    name,
    color,
    passage: Passage { shape: read_shape(edit line), line: line_number, glaze },
  }
}

// The paper comes first, so there's no sheet until it has been read.
fn read_entry(entry: Entry, edit line: Words, line_number: Int, edit so_far: Sheet?) {
  edit sheet = so_far else {
    if entry is not :paper {
      fail Problem { message: "a sheet has to begin with its paper" }
    }

    so_far = Sheet { paper: read_paper(edit line) }
    return
  }

  match entry {
    :paper => fail Problem { message: "a sheet has only one paper" }
    :paint => sheet.paints.push(read_paint(edit line, line_number, sheet.paints))
    :wash => sheet.steps.push(:wash(read_wash(edit line, sheet.paints)))
    :reserve => sheet.reserves.push(read_shape(edit line, least_reserved_stroke_width))
    :target => sheet.steps.push(:target(read_target(edit line, line_number)))
    :glaze => sheet.steps.push(:target(read_glaze(edit line, line_number)))
  }
}

// An editor may start a new line at any of these, and a comment would hide the entry after it.
fn is_unusual_break(c: Char) -> Bool {
  c is '\r' | '\u{b}' | '\u{c}' | '\u{85}' | '\u{2028}' | '\u{2029}'
}

fn read_line(text: Str, line_number: Int, edit so_far: Sheet?) {
  if text.trim().char_list().any(is_unusual_break) {
    fail Problem { message: "this line holds an unusual line break; retype it with Return" }
  }

  var line = Words(text)
  if line.is_done() { return }

  wanted = one_of(Entry.all.map(kind => kind.name))
  word = line.next(wanted)
  entry = Entry.from_name(word) else fail unexpected(word, wanted)
  {
    read_entry(entry, edit line, line_number, edit so_far)
    line.finish()
  } catch problem {
    fail Problem { message: "{problem.message} ({entry.form})" }
  }
}

// A sheet that an editor saved in another encoding is a mistake like any other, and has its line.
pub fn text_of(file: [u8]) -> Str {
  file.utf8() else {
    index = file.split('\n').list().find_where(line => line.utf8() is none)
      else panic("lines of UTF-8 join into UTF-8")
    fail Mistake { line: index + 1, message: "this line isn't UTF-8 text" }
  }
}

pub fn read_sheet(text: Str) -> Sheet {
  var so_far: Sheet? = none

  // Some editors put a byte-order mark at the start of a file.
  for index, line in text.trim_prefix("\u{feff}").lines() {
    read_line(line, index + 1, edit so_far) catch problem {
      fail Mistake { line: index + 1, message: problem.message }
    }
  }

  so_far else fail Mistake { line: 1, message: "the sheet is empty ({Entry.paper.form})" }
}
