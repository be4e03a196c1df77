// Splits pasted text into entries, one to a line. It may come from a spreadsheet or be typed
// freely.
import csv
import unicode
import ./entries { Entry }
import ./numbers { issue_words, read_issue_numbers, read_volume, unlabeled, volume_words }
import ./read_date { DateOrder, read_date, stops_at_year }

pub data Line { key number: Int, text: Text, entry: Entry }

// Blank lines and column headings are left out. Any other line is returned, readable or not.
pub fn read_lines(pasted: Str, order: DateOrder = :day_first) -> List<Line> {
  var lines = List<Line>()
  for index, text in pasted.replace("\r\n", "\n").replace("\r", "\n").lines() {
    cells = cells_of(text)
    if cells.all(cell => cell.is_empty()) or is_heading(cells) { continue }
    lines.push(Line { number: index + 1, text, entry: entry_of(cells, order) })
  }

  lines
}

// The order under which more of the dates can be read, or else the usual one.
pub fn likely_order(pasted: Str, usual: DateOrder = :day_first) -> DateOrder {
  dates = read_lines(pasted).map(line => line.entry.date)
  day_first = dates.count(date => read_date(date, order: :day_first) is not none)
  month_first = dates.count(date => read_date(date, order: :month_first) is not none)
  if month_first == day_first { return usual }
  if month_first > day_first { :month_first } else { :day_first }
}

const date_headings: List<Text> = [
  "date", "cover date", "issue date", "publication date", "date of issue",
]

// A heading that isn't recognized only shows as a line that can't be read. But a copy that was
// taken for one would be lost, so this asks for the names of two columns.
fn is_heading(cells: [Text]) -> Bool {
  columns = match cells {
    [line] if line.has(';') => line.split(';').list().map(cell => Text(cell))
    [line] => words_in(line)
    else => copy cells
  }

  [date, numbers, ..] = columns[..] else return false
  date_headings.has(date.lower_ascii())
    and not numbers.is_blank()
    and words_in(numbers).all(word => is_label(word))
}

// A date and just one number is a copy of a paper that has no volumes.
fn entry_of(cells: [Text], order: DateOrder) -> Entry {
  match cells {
    [date, volume, number, ..] => {
      note = cells[3..].filter(cell => not cell.is_empty()).join(", ")
      if goes_on_into(number, note) {
        return Entry { date, volume, number: "{number}, {note}", order }
      }

      Entry { date, volume, number, note, order }
    }
    [date, number] => Entry { date, volume: "", number, order }
    else => Entry { date: cells.join(""), volume: "", number: "", order }
  }
}

// Whether the note has the rest of the numbers, as in "Nos. 7, 8". They're then left together, to
// be refused and not shelved as No. 7.
fn goes_on_into(number: Str, note: Str) -> Bool {
  if not ["nos", "numbers", "issues"].any(word => number.lower_ascii().starts_with(word)) {
    return false
  }

  (_, last) = read_issue_numbers(number) else return false
  var spaced = note.lower_ascii()
  for mark in [",", ";", "-", "–", "—", "~", "/", "&", "+", "and", "to", "thru", "through"] {
    spaced = spaced.replace(mark, " ")
  }

  words_in(spaced).first() == "{last + 1}"
}

fn cells_of(line: Str) -> List<Text> {
  var cells = split_cells(line)

  // A year by itself is left as the date, so that the volume is never taken for its month.
  has_date_cell = cells is [date, _, ..] and is_date(date)
  parts = if has_date_cell { cells } else { words_in(cells.join(" ").replace("\"", "")) }
  if parts is [start, ..] and stops_at_year(start, parts[1..].join(" ")) { return parts }

  // The comma in "March 14, 1923" doesn't end a cell.
  if cells is [first, second, ..] and not is_date(first) and is_date("{first}, {second}") {
    cells = ["{first}, {second}"] + cells[2..]
  }

  match cells[..] {
    [date, numbers] if is_date(date) => [date] + split_numbers(numbers)
    [date, ..] if is_date(date) => cells
    _ if has_spoiled_date(cells) => cells
    else => split_words(line) else cells
  }
}

// Whether the numbers have columns of their own, and the date's has something more in it. Splitting
// by words would take that for the volume.
fn has_spoiled_date(cells: [Text]) -> Bool {
  for count in 1..=min(cells.size - 2, 2) {
    if split_words(cells[..count].join(", ")) is none { continue }
    return read_volume(cells[count]) is not none
      and read_issue_numbers(cells[count + 1]) is not none
  }

  false
}

fn split_cells(line: Str) -> List<Text> {
  separator = separator_in(line)

  // A stray quotation mark is just part of its cell.
  rows = csv.rows(line, separator) catch _ {
    [line.split(separator).list().map(cell => Text(cell))]
  }

  (rows.first() else return []).map(cell => csv.unescape_formula(unicode.trim(cell)))
}

// A note may hold any of the separators, so the real one is whichever ends the date.
fn separator_in(line: Str) -> csv.Separator {
  unquoted = line.replace("\"", "")
  separators = [csv.Separator('\t'), ';', ',']
  for separator in separators {
    (before, some(after)) = unquoted.cut(separator) else continue
    if stops_at_year(before, after) { return separator }
  }

  for separator in separators {
    (before, some(_)) = unquoted.cut(separator) else continue
    if is_date(before) { return separator }
  }

  if line.has('\t') { '\t' } else { ',' }
}

// Splits a line such as "14 March 1923 Vol. 1 No. 9" after its date, and before its issue number.
fn split_words(line: Str) -> List<Text>? {
  words = words_in(line)
  for count in 1..=min(words.size, 6) {
    date = without_separator(words[..count].join(" "))
    if is_date(date) and not is_date_range(words[count..]) and not splits_winter(words, count) {
      return [date] + split_after_date(words[count..])
    }
  }

  none
}

fn words_in(text: Str) -> List<Text> { unicode.trim(text).words().list().map(word => Text(word)) }

// Whether these words go on to a second date, as those after "Dec 1950" do in "Dec 1950 - Jan
// 1951".
fn is_date_range(words: [Text]) -> Bool {
  rest = if words is ["-" | "–" | "/" | "to", ..] { words[1..] } else { words }
  rest is [month, year, ..] and not month[0].is_digit() and is_date("{month} {year}")
}

// Whether the first `count` words stop short of the second year in "Winter 1961 - 62".
fn splits_winter(words: [Text], count: Int) -> Bool {
  words is [_, _, "-" | "–" | "/", _, ..]
    and count < 4
    and read_date(words[..4].join(" "))?.precision == :season
}

// A dash after the date stands for a blank volume, unless a volume and a number follow it. Then it
// only sets them off, as in "May 1950 - 1 - 5".
fn split_after_date(words: [Text]) -> List<Text> {
  if words is ["-" | "–", ..] {
    var rest = List.filled_by(words.size - 1, at => words[at + 1])
    if rest.find_where(word => word is "-" | "–") is some(dash)
        and read_volume(rest[..dash].join(" ")) is not none {
      _ = rest.remove(dash)
    }

    cells = split_numbers(rest.join(" "))
    if cells is [volume, number, ..]
        and read_volume(volume) is not none
        and read_issue_numbers(number) is not none {
      return cells
    }
  }

  split_numbers(words.join(" "))
}

fn split_numbers(text: Str) -> List<Text> {
  words = text.replace(",", " ").words().list().map(word => Text(word))
  var cells = List<Text>(), is_open = false
  for at, word in words {
    is_joiner = (word is "-" | "–" | "/" | "&" | "and" and not cells.is_empty())
      or (words.get(at + 1) is some(next) and completes_double(cells, "{word} {next}"))

    // All that follows the issue number is one note.
    if is_open or is_joiner or completes_double(cells, word) or cells.size == 3 {
      cells[cells.size - 1] += " {word}"
    } else {
      cells.push(word)
    }

    is_open = is_joiner or is_label(word) or (at == 0 and has_initial_for_volume(words))
  }

  cells
}

// "7 + 8" is a double issue, while "7 + insert" has a note.
fn completes_double(cells: [Text], more: Str) -> Bool {
  cells.last() is some(start)
    and read_issue_numbers("{start} {more}") is some((first, last))
    and first < last
}

// "V." is five, except in a line such as "V. 3 No. 7".
fn has_initial_for_volume(words: [Text]) -> Bool {
  ["V.", volume, label, ..] = words else return false
  issue = if is_label(label) { words[2..min(4, words.size)].join(" ") } else { label }
  read_volume(volume) is not none
    and read_issue_numbers(issue) is not none
    and unlabeled(issue, issue_words) != issue
}

fn is_label(word: Str) -> Bool {
  bare = word.lower_ascii().replace(".", "")
  (bare != "v" and volume_words.has(bare)) or word == "v." or issue_words.has(bare)
}

fn without_separator(text: Str) -> Text { text.strip_suffix(",") else text }

fn is_date(text: Str) -> Bool {
  DateOrder.all.any(order => read_date(text, order: order) is not none)
}
