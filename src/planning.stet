// Writes the plan, which is the sheet with each glaze fixed as the washes that it laid.
import ./recipes { Coat, Suggestion }

// What the glaze on a line laid, and her words for where.
data Laid { line: Int, coats: List<Coat>, wording: Text }

fn laid_by(suggestion: Suggestion) -> Laid? {
  passage = try suggestion.target.passage
  glaze = try passage.glaze
  recipe = suggestion.recipes.get(glaze.recipe - 1) else panic("this glaze was painted")
  Laid { line: passage.line, coats: recipe.coats, wording: glaze.wording }
}

// These are numbered as the reader numbers them, but the first keeps any byte-order mark. A CR that
// was left on a line's end would make a CR LF of its LF.
fn lines_of(text: Str) -> List<Str> {
  text.trim_suffix("\n").split('\n').map(line => line.trim_end_chars("\r"))
}

// A line may begin with a form feed or a CR, but a comment can't hold one, so it starts after them.
fn commented(line: Str) -> Text {
  claim any at in 0..=line.size {
    result.bytes == line.bytes[..at] + "// ".bytes + line.bytes[at..]
  }

  indent = line[..line.size - line.trim_start().size]
  start = indent.trim_end_chars(ascii_set(" \t")).size
  "{line[..start]}// {line[start..]}"
}

fn Laid.written_for(self, line: Str) -> Text {
  claim result.bytes.starts_with(commented(line).bytes + "\n")

  washes = @coats.map(coat => "wash {coat.paint.name} {coat.strength} {@wording}\n").join("")
  "{commented(line)}\n{washes}"
}

// The sheet's line numbers, in the plan's order. A wash needs its paint listed above it, so a
// paint's line moves up to just above the first glaze that lays it, if that's higher.
fn order_of(line_count: Size, glazes: [Laid]) -> List<Int> {
  // No line is lost or repeated.
  claim is_permutation(result, range_list(1, line_count + 1))

  // Her lines keep their order, except that a paint may pass a glaze that lays it, and lines below.
  claim every later in 0..result.size {
    every earlier in 0..later {
      result[earlier] < result[later] or any laid in glazes {
        laid.line <= result[later] and laid.uses_line(result[earlier])
      }
    }
  }

  // Each paint is above every glaze that lays it, given that no line is both.
  claim every laid in glazes {
    if every other in glazes { not other.uses_line(laid.line) } {
      every at, number in result {
        if number == laid.line {
          every below in at..result.size { not laid.uses_line(result[below]) }
        }
      }
    }
  }

  var places = List.filled_by(line_count, index => index + 1)
  for done, laid in glazes {
    invariant are_places(places, line_count, glazes)

    for coat in laid.coats {
      invariant are_places(places, line_count, glazes)
      invariant every above in glazes[..done] { are_placed(above.coats, above.line, places) }

      places[coat.paint.line - 1] = min(places[coat.paint.line - 1], laid.line)
    }
  }

  // A paint that has moved is listed below its glaze, and has to be sorted above it.
  List
    .filled_by(line_count, index => index + 1)
    .sorted_by(number => (places[number - 1], places[number - 1] == number, number))
}

// What each of her lines becomes.
fn pieces_for(lines: [Str], glazes: [Laid]) -> List<Text> {
  claim result.size == lines.size
  claim every index, line in lines {
    if every laid in glazes { laid.line != index + 1 } {
      result[index] == "{line}\n"
    } else {
      any laid in glazes {
        laid.line == index + 1 and result[index] == laid.written_for(line)
      }
    }
  }

  claim every index, line in lines {
    result[index].bytes.starts_with(line.bytes + "\n")
      or result[index].bytes.starts_with(commented(line).bytes + "\n")
  }

  var pieces = lines.map(line => "{line}\n")
  for laid in glazes {
    pieces[laid.line - 1] = laid.written_for(lines[laid.line - 1])
  }

  pieces
}

// The suggestions are the ones from painting this text.
pub fn plan(text: Str, suggestions: [Suggestion]) -> Text {
  // Nothing that she wrote is missing: each of her lines is there, as it was or as a comment.
  claim every line in lines_of(text) {
    result.bytes.contains(line.bytes + "\n") or result.bytes.contains(commented(line).bytes + "\n")
  }

  // It's just what her lines become, in the plan's order.
  claim result
    == order_of(lines_of(text).size, suggestions.filter_map(laid_by))
      .map(number => pieces_for(lines_of(text), suggestions.filter_map(laid_by))[number - 1])
      .join("")

  lines = lines_of(text)
  glazes = suggestions.filter_map(laid_by)
  pieces = pieces_for(lines, glazes)
  written = order_of(lines.size, glazes).map(number => pieces[number - 1]).join("")
  prove every index, line in lines {
    written.bytes.contains(line.bytes + "\n")
      or written.bytes.contains(commented(line).bytes + "\n")
  } by {
    // The order has every line's number, and so the plan has every line's piece.
    prove range_list(1, lines.size + 1)[index] == index + 1
  }

  written
}

// The rest of this file is the terms of those claims. No code runs it.

spec fn Laid.uses_line(self, number: Int) -> Bool {
  any coat in @coats { coat.paint.line == number }
}

// Whether each line's place is its own, or that of a higher glaze that lays its paint.
spec fn are_places(places: [Int], line_count: Int, glazes: [Laid]) -> Bool {
  places.size == line_count and every index, place in places {
    place == index + 1
      or (place < index + 1
        and any laid in glazes { laid.line == place and laid.uses_line(index + 1) })
  }
}

spec fn are_placed(coats: [Coat], line: Int, places: [Int]) -> Bool {
  every coat in coats {
    1 <= coat.paint.line <= places.size and places[coat.paint.line - 1] <= line
  }
}
