// Finds a sheet's heading, and which of its columns is which.
import csv
import unicode
import ./cells { separators, split_cells }
import ./facts { kind_column }
import ./numbers { issue_words, volume_words }

// One with no `separator` has only spaces, and one with no `columns` doesn't name an issue number.
pub data Heading { text: Text, separator: csv.Separator?, columns: Columns? }

// The places of the named columns, out of `count`. Every other column is part of the note.
pub data Columns { date: Size, volume: Size?, number: Size, kind: Size?, count: Size }

// If a sheet has two such columns, the name that's earlier in its list is the one that's meant.
const date_names: List<Text> = [
  "cover date", "issue date", "date of issue", "publication date", "date",
]

const number_names: List<Text> = [
  "issue", "iss", "number", "no", "nr", "№", "nos", "numbers", "issues", "#",
]

// This asks for the names of two columns. A heading that isn't recognized shows as a line that
// can't be read.
pub fn heading_of(text: Str) -> Heading? {
  if not text.lower_ascii().contains("date") { return none }
  for separator in separators {
    cells = split_cells(text, separator)
    columns = columns_named(cells)
    if columns is not none or begins_like_heading(cells) {
      return Heading { text, separator, columns }
    }
  }

  // Words alone could be a remark, such as "No date".
  names = names_between_spaces(text)
  if not begins_like_heading(names) or separators.any(separator => text.has(separator)) {
    return none
  }

  Heading { text, separator: none, columns: columns_named(names) }
}

// It's none unless there's a column for the date and one for the issue number.
fn columns_named(cells: [Text]) -> Columns? {
  names = cells.map(cell => words_of_name(cell))
  date = try best_place(names, name => date_names.find(name.join(" ")))
  number = try best_place(names, name => rank_among(number_names, name))
  volume = best_place(names, name => rank_among(volume_words, name))
  kind = names.find(words_of_name(kind_column))
  Columns { date, volume, number, kind, count: cells.size }
}

// Whether the cells begin with the names of a date and of some number, as "Date, Volume" does.
fn begins_like_heading(cells: [Text]) -> Bool {
  [date, numbers, ..] = cells else return false
  words = words_of_name(numbers)
  date_names.has(words_of_name(date).join(" "))
    and not words.is_empty()
    and words.all(word => volume_words.has(word) or issue_words.has(word))
}

// Splits a heading that has only spaces between its names. "No." is a column of its own only if
// none is called "Issue".
fn names_between_spaces(line: Str) -> List<Text> {
  words = words_of_name(line)
  if not words.has("issue") { return words }
  words.filter(word => word == "issue" or not issue_words.has(word))
}

// Only the names decide it, so that the order of the columns can't.
fn best_place(names: [List<Text>], rank: fn([Text]) -> Size?) -> Size? {
  List
    .filled_by(names.size, at => Size(at))
    .filter_map(at => some((try rank(names[at]), names[at].join(" "), at)))
    .min()
    .map(best => best.2)
}

// A name may end with a word for a number, as in "Volume no." or "Issue #".
fn rank_among(first_words: [Text], name: [Text]) -> Size? {
  [first, ..] = name else return none
  if name[1..].all(word => issue_words.has(word)) { first_words.find(first) } else { none }
}

fn words_of_name(name: Str) -> List<Text> {
  var spaced = unicode.trim(name).lower_ascii().replace("#", " # ")
  for mark in [".", ":", "\""] { spaced = spaced.replace(mark, " ") }

  spaced.words().list().map(word => Text(word))
}
