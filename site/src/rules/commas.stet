// Tells a thousands comma, as in "No. 1,021", from a comma that parts two cells.

const figures = ascii_set("0123456789")

// Whether a comma between the two would have up to three figures before it, and just three after.
fn is_thousands_comma(before: Str, after: Str) -> Bool {
  1 <= before.size - before.trim_end_chars(figures).size <= 3
    and after.size - after.trim_start_chars(figures).size == 3
}

// Cuts the text at its first comma that isn't a thousands comma.
fn cut_at_comma(text: Str) -> (Str, Str?) {
  for at, byte in text.bytes {
    if byte != ',' { continue }
    (before, after) = (text.first_bytes(at), text.last_bytes(text.size - at - 1))
    if not is_thousands_comma(before, after) { return (before, after) }
  }

  (text, none)
}

// The cell that the rest of a row begins with. Only one that follows a comma and a space can have a
// thousands comma, as the last does in "May 1950, 20, 1,021".
pub fn cell_up_to_comma(rest: Str, follows_comma: Bool) -> Str {
  if follows_comma and rest.starts_with(" ") { cut_at_comma(rest).0 } else { rest.cut(',').0 }
}

// Whether the comma that parts the line's two cells could as well be a thousands comma, as the last
// could in "May 1950,20,1,021".
pub fn may_be_one_number(cell: Str, next: Str, line: Str) -> Bool {
  is_thousands_comma(cell, next) and line.contains("{cell},{next}")
}

// Splits at every comma that isn't a thousands comma.
pub fn split_at_commas(text: Str) -> List<Str> {
  var parts = List<Str>(), rest: Str? = text
  while rest is some(uncut) {
    (part, after) = cut_at_comma(uncut)
    parts.push(part)
    rest = after
  }

  parts
}

pub fn without_thousands_commas(text: Str) -> Text {
  split_at_commas(text).map(part => part.replace(",", "")).join(",")
}
