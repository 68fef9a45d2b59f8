// Writes the plan, which is a sheet that she can paint from.

// These are numbered as the reader numbers them, but the first keeps any byte-order mark. A CR that
// was left on a line's end would make a CR LF of its LF.
fn lines_of(text: Str) -> List<Str> {
  text.trim_suffix("\n").split('\n').map(line => line.trim_end_chars("\r"))
}

pub fn plan(text: Str) -> Text { lines_of(text).map(line => "{line}\n").join("") }
