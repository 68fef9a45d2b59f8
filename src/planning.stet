// Writes the plan, which is the sheet with each glaze fixed as the washes that it laid.
import ./recipes { Coat, Suggestion }

// What the glaze on a line laid, and her words for where.
data Laid { line: Int, coats: List<Coat>, wording: Text }

fn laid_by(suggestion: Suggestion) -> Laid? {
  passage = try suggestion.target.passage
  glaze = try passage.glaze
  recipe = suggestion.recipes.get(glaze.recipe - 1) else panic("this glaze was painted")
  Laid { line: passage.line, coats: recipe.coats, wording: glaze.wording }
}

// These are numbered as the reader numbers them, but the first keeps any byte-order mark. A CR that
// was left on a line's end would make a CR LF of its LF.
fn lines_of(text: Str) -> List<Str> {
  text.trim_suffix("\n").split('\n').map(line => line.trim_end_chars("\r"))
}

// A line may begin with a form feed or a CR, but a comment can't hold one, so it starts after them.
fn commented(line: Str) -> Text {
  indent = line[..line.size - line.trim_start().size]
  start = indent.trim_end_chars(ascii_set(" \t")).size
  "{line[..start]}// {line[start..]}"
}

fn Laid.washes(self) -> Text {
  @coats.map(coat => "wash {coat.paint.name} {coat.strength} {@wording}\n").join("")
}

// The sheet's line numbers, in the plan's order. A wash needs its paint listed above it, so a
// paint's line moves up to just above the first glaze that lays it, if that's higher.
fn order_of(line_count: Size, glazes: [Laid]) -> List<Int> {
  var places = List.filled_by(line_count, index => index + 1)
  for laid in glazes {
    for coat in laid.coats {
      places[coat.paint.line - 1] = min(places[coat.paint.line - 1], laid.line)
    }
  }

  // A paint that has moved is listed below its glaze, and has to be sorted above it.
  List
    .filled_by(line_count, index => index + 1)
    .sorted_by(number => (places[number - 1], places[number - 1] == number, number))
}

// The suggestions are the ones from painting this text.
pub fn plan(text: Str, suggestions: [Suggestion]) -> Text {
  lines = lines_of(text)
  glazes = suggestions.filter_map(laid_by)
  var pieces = lines.map(line => "{line}\n")
  for laid in glazes {
    pieces[laid.line - 1] = "{commented(lines[laid.line - 1])}\n{laid.washes()}"
  }

  order_of(lines.size, glazes).map(number => pieces[number - 1]).join("")
}
