// Writes the plan, which is the sheet with each glaze fixed as the washes that it laid.
import ./recipes { Coat, Suggestion }

// What the glaze on a line laid, and her words for where.
data Laid { line: Int, coats: List<Coat>, wording: Text }

fn laid_by(suggestion: Suggestion) -> Laid? {
  passage = try suggestion.target.passage
  glaze = try passage.glaze
  recipe = suggestion.recipes.get(glaze.recipe - 1) else panic("this glaze was painted")
  Laid { line: passage.line, coats: recipe.coats, wording: glaze.wording }
}

// These are numbered as the reader numbers them, but the first keeps any byte-order mark. A CR that
// was left on a line's end would make a CR LF of its LF.
fn lines_of(text: Str) -> List<Str> {
  text.trim_suffix("\n").split('\n').map(line => line.trim_end_chars("\r"))
}

// A line may begin with a form feed or a CR, but a comment can't hold one, so it starts after them.
fn commented(line: Str) -> Text {
  indent = line[..line.size - line.trim_start().size]
  start = indent.trim_end_chars(ascii_set(" \t")).size
  "{line[..start]}// {line[start..]}"
}

fn Laid.washes(self) -> Text {
  @coats.map(coat => "wash {coat.paint.name} {coat.strength} {@wording}\n").join("")
}

// The suggestions are the ones from painting this text.
pub fn plan(text: Str, suggestions: [Suggestion]) -> Text {
  glazes = Map.of(suggestions.filter_map(laid_by), laid => (laid.line, laid))
  var written = ""
  for index, line in lines_of(text) {
    if glazes.get(index + 1) is some(laid) {
      written.add("{commented(line)}\n{laid.washes()}")
    } else {
      written.add("{line}\n")
    }
  }

  written
}
