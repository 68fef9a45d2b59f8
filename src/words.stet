// Reads the values on one line of a sheet, from left to right.
import colors { Color }
import vectors { vec2 }
import ./geometry { Point }

// Shapes may run far off the paper, but not so far that their edges lose precision.
pub const max_length = 1_000_000

pub data Problem { message: Text }

pub type Words { words: List<Str>, taken: Size = 0 }

pub fn Words.new(line: Str) -> Words { Words { words: line.cut_text("//").0.words().list() } }

pub fn Words.is_done(self) -> Bool { @taken == @words.size }

// The words that haven't been read yet, with single spaces between them.
pub fn Words.rest(self) -> Text { @words[@taken..].join(" ") }

// The problem with a word that was just read, but isn't what belongs there.
pub fn unexpected(word: Str, wanted: Str) -> Problem {
  Problem { message: "expected {wanted}, but found '{word}'" }
}

pub fn Words.next(edit self, wanted: Str) -> Text {
  word = @words.get(@taken) else fail Problem { message: "expected {wanted}, but the line ends" }
  @taken += 1
  word
}

// Takes the next word only if it's this keyword.
pub fn Words.accept(edit self, keyword: Str) -> Bool {
  if @is_done() or @words[@taken] != keyword { return false }
  @taken += 1
  true
}

pub fn Words.keyword(edit self, keyword: Str) {
  word = @next("'{keyword}'")
  if word != keyword { fail unexpected(word, "'{keyword}'") }
}

pub fn Words.finish(self) {
  if @words.get(@taken) is some(word) { fail unexpected(word, "the end of the line") }
}

// Names are printed, so one that could control a terminal is refused.
pub fn Words.name(edit self) -> Text {
  word = @next("a name")
  if word.char_list().any(c => c.is_unsafe_to_print()) { fail unexpected(word, "a printable name") }
  word
}

pub fn Words.number(edit self, what: Str, low: Int, high: Int) -> Int {
  claim if succeeds { low <= result <= high }

  wanted = "{what} from {low} to {high}"
  word = @next(wanted)
  if word.to_int() is some(number) and low <= number <= high { return number }
  fail unexpected(word, wanted)
}

// Reads a keyword and its number, if the keyword comes next.
pub fn Words.option(edit self, keyword: Str, low: Int, high: Int) -> Int? {
  if @accept(keyword) { @number("a number", low, high) } else { none }
}

pub fn Words.length(edit self, what: Str) -> F64 { F64(@number(what, 1, max_length)) }

// The most that a number may be, at its place in `rgb` or `hsl`.
table most_in_color(is_hsl: Bool, place: Int, is_percentage: Bool) -> Int? {
  true  | 0 | _     => none  // A hue may be any angle.
  _     | _ | true  => 100
  _     | 3 | false => 1    // Opacity.
  true  | _ | false => 100  // Saturation or lightness.
  false | _ | false => 255
}

// `colors.parse` clamps a number that's out of range, which would hide a typo. Of the functions
// that it reads, only `rgb` and `hsl` can be written as one word, and then with commas.
fn check_ranges(color: Str) {
  (function, some(numbers)) = color.trim_suffix(")").cut('(') else return
  is_hsl = function.lower_ascii().starts_with("hsl")
  for place, written in numbers.split(',').list() {
    is_percentage = written.ends_with("%")
    most = most_in_color(is_hsl, place, is_percentage) else continue
    if written.trim_suffix("%").to_float() is some(number) and 0 <= number <= F64(most) { continue }

    what = if is_percentage { "a percentage" } else { "a number" }
    fail unexpected(written, "{what} from 0 to {most} in '{color}'")
  }
}

pub fn Words.color(edit self) -> Color {
  wanted = "a solid color such as #2b4aa8"
  word = @next(wanted)
  color = colors.parse(word) else fail unexpected(word, wanted)
  if color.alpha() != 255 { fail unexpected(word, wanted) }

  check_ranges(word)
  color
}

fn parse_coordinate(text: Str) -> F64? {
  number = try text.to_int()
  if -max_length <= number <= max_length { F64(number) } else { none }
}

fn parse_point(word: Str) -> Point? {
  (x, y) = word.cut(',')
  vec2(try parse_coordinate(x), try parse_coordinate(try y))
}

pub fn Words.point(edit self) -> Point {
  wanted = "a point such as 120,80"
  word = @next(wanted)
  parse_point(word) else fail unexpected(word, "{wanted}, in whole numbers up to {max_length}")
}

// Reads points up to the end of the line.
pub fn Words.points(edit self, at_least: Int) -> List<Point> {
  claim if succeeds { result.size >= at_least }

  var points = List<Point>()
  while points.size < at_least or not @is_done() { points.push(@point()) }
  points
}
