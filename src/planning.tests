fn plan_of(text: Str) -> Text { plan(text) }

test "her lines are kept as she wrote them, and each ends with LF" {
  lines = ["\u{feff}// A study", "", "\tpaper  4 5\twhite // cold press ", " ", "target a  red"]
  ending = each("\n", "\r\n", "\r\r\n")
  expect plan_of(lines.join(ending) + each("", "\r", ending)) == lines.join("\n") + "\n"
}

expect plan_of("paper 4 5 white\n\n\n") == "paper 4 5 white\n\n\n"
