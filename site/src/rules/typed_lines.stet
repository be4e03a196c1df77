// Reads a line that no heading gives the columns of. It has a date, a volume, an issue number and
// any note, with a separator or just spaces between them.
import ./cells { separator_in, split_cells, with_whole_date, words_in }
import ./commas { may_be_one_number, split_at_commas }
import ./entries { Entry }
import ./numbers { issue_words, read_issue_numbers, read_volume, unlabeled, volume_words }
import ./read_date { DateOrder, is_date, read_date, stops_at_year }
import ./readings { Reading, goes_on_into }

// A date and just one number is a copy of a paper that has no volumes.
pub fn read_typed(line: Str, order: DateOrder) -> Reading {
  cells = typed_cells(line)
  match cells[..] {
    [date, volume, number, ..] => {
      note = cells[3..].filter(cell => not cell.is_empty()).join(", ")
      if goes_on_into(number, note) or may_be_one_number(number, cells.get(3) else "", line) {
        return Reading { entry: Entry { date, volume, number, order }, spill: note }
      }

      Reading { entry: Entry { date, volume, number, note, order } }
    }
    [date, number] => Reading { entry: Entry { date, volume: "", number, order } }
    else => Reading { entry: Entry { date: cells.join(""), volume: "", number: "", order } }
  }
}

pub fn typed_cells(line: Str) -> List<Text> {
  var cells = split_cells(line, separator_in(line))

  // A year by itself is left as the date, so that the volume is never taken for its month.
  has_date_cell = cells is [date, _, ..] and is_date(date)
  parts = if has_date_cell { cells } else { words_in(cells.join(" ").replace("\"", "")) }
  if parts is [start, ..] and stops_at_year(start, parts[1..].join(" ")) { return parts }

  cells = with_whole_date(cells, 0)
  match cells[..] {
    [date, numbers] if is_date(date) => [date] + split_numbers(numbers)
    [date, ..] if is_date(date) => cells
    _ if has_spoiled_date(cells) => cells
    else => split_words(line) else cells
  }
}

// Whether the numbers have columns of their own, and the date's has something more in it. Splitting
// by words would take that for the volume.
fn has_spoiled_date(cells: [Text]) -> Bool {
  for count in 1..=min(cells.size - 2, 2) {
    if split_words(cells[..count].join(", ")) is none { continue }
    return read_volume(cells[count]) is not none
      and read_issue_numbers(cells[count + 1]) is not none
  }

  false
}

// Splits a line such as "14 March 1923 Vol. 1 No. 9" after its date, and before its issue number.
fn split_words(line: Str) -> List<Text>? {
  words = words_in(line)
  for count in 1..=min(words.size, 6) {
    date = without_separator(words[..count].join(" "))
    if is_date(date) and not is_date_range(words[count..]) and not splits_winter(words, count) {
      return [date] + split_after_date(words[count..])
    }
  }

  none
}

// Whether these words go on to a second date, as those after "Dec 1950" do in "Dec 1950 - Jan
// 1951".
fn is_date_range(words: [Text]) -> Bool {
  rest = if words is ["-" | "–" | "/" | "to", ..] { words[1..] } else { words }
  rest is [month, year, ..] and not month[0].is_digit() and is_date("{month} {year}")
}

// Whether the first `count` words stop short of the second year in "Winter 1961 - 62".
fn splits_winter(words: [Text], count: Int) -> Bool {
  words is [_, _, "-" | "–" | "/", _, ..]
    and count < 4
    and read_date(words[..4].join(" "))?.precision == :season
}

// A dash after the date stands for a blank volume, unless a volume and a number follow it. Then it
// only sets them off, as in "May 1950 - 1 - 5".
fn split_after_date(words: [Text]) -> List<Text> {
  if words is ["-" | "–", ..] {
    var rest = List.filled_by(words.size - 1, at => words[at + 1])
    if rest.find_where(word => word is "-" | "–") is some(dash)
        and read_volume(rest[..dash].join(" ")) is not none {
      _ = rest.remove(dash)
    }

    cells = split_numbers(rest.join(" "))
    if cells is [volume, number, ..]
        and read_volume(volume) is not none
        and read_issue_numbers(number) is not none {
      return cells
    }
  }

  split_numbers(words.join(" "))
}

fn split_numbers(text: Str) -> List<Text> {
  words = split_at_commas(text).join(" ").words().list().map(word => Text(word))
  var cells = List<Text>(), is_open = false
  for at, word in words {
    is_joiner = (word is "-" | "–" | "/" | "&" | "and" and not cells.is_empty())
      or (words.get(at + 1) is some(next) and completes_double(cells, "{word} {next}"))

    // All that follows the issue number is one note.
    if is_open or is_joiner or completes_double(cells, word) or cells.size == 3 {
      cells[cells.size - 1] += " {word}"
    } else {
      cells.push(word)
    }

    is_open = is_joiner or is_label(word) or (at == 0 and has_initial_for_volume(words))
  }

  cells
}

// "7 + 8" is a double issue, while "7 + insert" has a note.
fn completes_double(cells: [Text], more: Str) -> Bool {
  cells.last() is some(start)
    and read_issue_numbers("{start} {more}") is some((first, last))
    and first < last
}

// "V." is five, except in a line such as "V. 3 No. 7".
fn has_initial_for_volume(words: [Text]) -> Bool {
  ["V.", volume, label, ..] = words else return false
  issue = if is_label(label) { words[2..min(4, words.size)].join(" ") } else { label }
  read_volume(volume) is not none
    and read_issue_numbers(issue) is not none
    and unlabeled(issue, issue_words) != issue
}

fn is_label(word: Str) -> Bool {
  bare = word.lower_ascii().replace(".", "")
  (bare != "v" and volume_words.has(bare)) or word == "v." or issue_words.has(bare)
}

fn without_separator(text: Str) -> Text { text.strip_suffix(",") else text }
