// What a line's cells come to, and whether its issue number stops at the end of its cell.
import ./cells { words_in }
import ./commas { without_thousands_commas }
import ./entries { Entry }
import ./numbers { read_issue_numbers }

// `spill` is text beside the issue number that may be the rest of it, as the 8 is in "Nos. 7, 8".
// The entry then has no note.
pub data Reading { entry: Entry, spill: Text? = none }

// Whether the note has the rest of the numbers, as in "Nos. 7, 8".
pub fn goes_on_into(number: Str, note: Str) -> Bool {
  if not ["nos", "numbers", "issues"].any(word => number.lower_ascii().starts_with(word)) {
    return false
  }

  (_, last) = read_issue_numbers(number) else return false
  var spaced = without_thousands_commas(note).lower_ascii()
  for mark in [",", ";", "-", "–", "—", "~", "/", "&", "+", "and", "to", "thru", "through"] {
    spaced = spaced.replace(mark, " ")
  }

  words_in(spaced).first() == "{last + 1}"
}
