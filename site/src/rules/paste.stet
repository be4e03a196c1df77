// Splits pasted text into entries, one to a line. It may come from a spreadsheet or be typed
// freely. A row whose quoted cell has line breaks counts as one line.
import csv
import unicode
import ./cells { first_row, split_cells }
import ./entries { Entry, Problem }
import ./facts { Fact, Kind }
import ./headings { Columns, begins_like_heading, columns_named, names_between_spaces }
import ./numbers {
  is_thousands_comma, issue_words, read_issue_numbers, read_volume, split_at_commas, unlabeled,
  volume_words, without_thousands_commas,
}
import ./read_date { DateOrder, read_date, stops_at_year }

// `heading` is the text of the one that it stands under. `kind` is its cell in a download's column
// for that, and is otherwise blank.
pub data Line { key number: Int, text: Text, heading: Text?, entry: Entry, kind: Text = "" }

// A line that doesn't give its kind is of the `usual` one.
pub fn Line.fact(self, usual: Kind) -> Fact fails Problem {
  kind = if @kind.is_empty() { usual } else { kind_named(@kind) else fail Problem.kind }
  Fact.read(kind, @entry)
}

pub fn Line.problem(self) -> Problem? {
  _ = @fact(:held) catch problem { return problem }
  none
}

fn kind_named(cell: Str) -> Kind? {
  Kind.all.first_where(kind => kind.title.equals_no_case_ascii(cell))
}

// One with no `separator` has only spaces, and one with no `columns` doesn't name an issue number.
type Heading { text: Text, separator: csv.Separator?, columns: Columns? }

const separators: List<csv.Separator> = ['\t', ';', ',']

// Blank lines and column headings are left out. Any other line is returned, readable or not.
pub fn read_lines(pasted: Str, order: DateOrder = :day_first) -> List<Line> {
  plain = pasted.replace("\r\n", "\n").replace("\r", "\n").replace("\u{feff}", "")
  texts = plain.lines()
  var lines = List<Line>(), heading: Heading? = none, next = 0
  while next < texts.size {
    start = next
    separator = separator_under(heading, texts[start])
    row = first_row(texts[start..], separator, line => looks_like_copy(line, separator))
    next += row.lines
    text = texts[start..next].join("\n")
    if row.cells.all(cell => cell.is_empty()) { continue }

    // A copy or a mark that was taken for a heading would be lost.
    kind = heading?.columns.map(columns => kind_in(row.cells, columns)) else ""
    if heading_of(text) is some(found)
        and not row.cells.any(cell => is_value(cell))
        and kind_named(kind) is none {
      heading = found
      continue
    }

    entry = if heading is some(above) and above.columns is some(columns) {
      entry_under(above, columns, text, row.cells, order)
    } else {
      entry_of(text, order)
    }

    lines.push(Line { number: start + 1, text, heading: heading?.text, entry, kind })
  }

  lines
}

fn kind_in(cells: [Text], columns: Columns) -> Text {
  at = columns.kind else return ""
  with_whole_date(cells, columns.date).get(at) else ""
}

// The text of these lines, with their headings, so that they're read in the same way again.
pub fn text_of(lines: [Line]) -> Text {
  var texts = List<Text>(), heading: Text? = none
  for line in lines {
    if line.heading != heading and line.heading is some(text) { texts.push(text) }
    heading = line.heading
    texts.push(line.text)
  }

  texts.join("\n")
}

// The order under which more of the dates can be read, or else the usual one.
pub fn likely_order(pasted: Str, usual: DateOrder = :day_first) -> DateOrder {
  dates = read_lines(pasted).map(line => line.entry.date)
  day_first = dates.count(date => read_date(date, order: :day_first) is not none)
  month_first = dates.count(date => read_date(date, order: :month_first) is not none)
  if month_first == day_first { return usual }
  if month_first > day_first { :month_first } else { :day_first }
}

// This asks for the names of two columns. A heading that isn't recognized shows as a line that
// can't be read.
fn heading_of(text: Str) -> Heading? {
  if not text.lower_ascii().contains("date") { return none }
  for separator in separators {
    cells = split_cells(text, separator)
    columns = columns_named(cells)
    if columns is not none or begins_like_heading(cells) {
      return Heading { text, separator, columns }
    }
  }

  // Words alone could be a remark, such as "No date".
  names = names_between_spaces(text)
  if not begins_like_heading(names) or separators.any(separator => text.has(separator)) {
    return none
  }

  Heading { text, separator: none, columns: columns_named(names) }
}

// A column may be called "V" or "X", so a number only counts if it's in figures.
fn is_value(cell: Str) -> Bool {
  is_date(cell) or (read_issue_numbers(cell) is not none and cell.bytes.any(it => it.is_digit()))
}

// Two of a date, a volume and an issue number are enough, since the line may have a slip in it.
fn looks_like_copy(line: Str, separator: csv.Separator) -> Bool {
  [split_cells(line, separator), cells_of(line)].any(
    cells => cells.count(cell => is_value(cell)) >= 2
  )
}

// A line that begins with its date may have been typed under the heading, in a style of its own.
fn separator_under(heading: Heading?, line: Str) -> csv.Separator {
  (some(separator), some(columns)) =
    (heading?.separator, heading?.columns) else return separator_in(line)

  // A download's kind comes after the note, whose line breaks can put it on a later line.
  count = if columns.kind == columns.count - 1 { columns.count - 1 } else { columns.count }
  if columns.date > 0 or split_cells(line, separator).size >= count { return separator }
  separator_in(line, usual: separator)
}

fn entry_under(
  heading: Heading,
  columns: Columns,
  line: Str,
  split: [Text],
  order: DateOrder,
) -> Entry {
  cells = cells_under(heading, columns, line, split)
  (date, number) = (cells.get(columns.date) else "", cells.get(columns.number) else "")
  volume = columns.volume.map(at => Text(cells.get(at) else "")) else ""
  notes = List
    .filled_by(cells.size, at => Size(at))
    .filter(at => at != columns.date and at != columns.number and at != columns.volume)
    .filter(at => at != columns.kind)
    .map(at => Text(cells[at]))
    .filter(cell => not cell.is_empty())

  // A comma among the numbers gives the line a cell too many, unless a note's column takes it up.
  // "Nos. 7" then lacks something, while "Nos. 7-8" is whole.
  is_single = read_issue_numbers(number) is some((first, last)) and first == last
  spilled = (if cells.size > columns.count { cells[columns.number + 1..].list() } else { [] })
    + (if is_single { copy notes } else { [] })
  if spilled.first_where(cell => goes_on_into(number, cell)) is some(rest) {
    return Entry { date, volume, number: "{number}, {rest}", order }
  }

  // A spreadsheet would have quoted a thousands comma, and given each column its cell.
  if cells.size != columns.count
      and cells.get(columns.number + 1) is some(next)
      and may_be_cut(number, next, line) {
    return Entry { date, volume, number: "{number}, {next}", order }
  }

  Entry { date, volume, number, note: notes.join(if split.size == 1 { " " } else { ", " }), order }
}

// A line with too few cells for its numbers may have them between spaces.
fn cells_under(heading: Heading, columns: Columns, line: Str, split: [Text]) -> List<Text> {
  date = split.get(columns.date) else ""
  if date.is_empty() { return split }
  is_short = split.size <= columns.number or (split.size == columns.volume and not is_date(date))
  is_typed = columns.date == 0 and (heading.separator is none or is_short)
  if is_typed { cells_of(line) } else { with_whole_date(split, columns.date) }
}

// The comma in "March 14, 1923" doesn't end a cell.
fn with_whole_date(cells: [Text], at: Size) -> List<Text> {
  (some(first), some(second)) = (cells.get(at), cells.get(at + 1)) else return cells
  is_cut = not (is_date(first) or stops_at_year(first, second)) and is_date("{first}, {second}")
  if is_cut {
    cells[..at].list() + [Text("{first}, {second}")] + cells[at + 2..].list()
  } else {
    cells
  }
}

// A date and just one number is a copy of a paper that has no volumes.
fn entry_of(line: Str, order: DateOrder) -> Entry {
  cells = cells_of(line)
  match cells[..] {
    [date, volume, number, ..] => {
      note = cells[3..].filter(cell => not cell.is_empty()).join(", ")
      if goes_on_into(number, note) or may_be_cut(number, cells.get(3) else "", line) {
        return Entry { date, volume, number: "{number}, {note}", order }
      }

      Entry { date, volume, number, note, order }
    }
    [date, number] => Entry { date, volume: "", number, order }
    else => Entry { date: cells.join(""), volume: "", number: "", order }
  }
}

// Whether the note has the rest of the numbers, as in "Nos. 7, 8". They're then left together, to
// be refused and not shelved as No. 7.
fn goes_on_into(number: Str, note: Str) -> Bool {
  if not ["nos", "numbers", "issues"].any(word => number.lower_ascii().starts_with(word)) {
    return false
  }

  (_, last) = read_issue_numbers(number) else return false
  var spaced = without_thousands_commas(note).lower_ascii()
  for mark in [",", ";", "-", "–", "—", "~", "/", "&", "+", "and", "to", "thru", "through"] {
    spaced = spaced.replace(mark, " ")
  }

  words_in(spaced).first() == "{last + 1}"
}

// Whether the comma that parts the two cells could as well be a thousands comma, as the last could
// in "May 1950,20,1,021". That's refused too.
fn may_be_cut(number: Str, next: Str, line: Str) -> Bool {
  is_thousands_comma(number, next) and line.contains("{number},{next}")
}

fn cells_of(line: Str) -> List<Text> {
  var cells = split_cells(line, separator_in(line))

  // A year by itself is left as the date, so that the volume is never taken for its month.
  has_date_cell = cells is [date, _, ..] and is_date(date)
  parts = if has_date_cell { cells } else { words_in(cells.join(" ").replace("\"", "")) }
  if parts is [start, ..] and stops_at_year(start, parts[1..].join(" ")) { return parts }

  cells = with_whole_date(cells, 0)
  match cells[..] {
    [date, numbers] if is_date(date) => [date] + split_numbers(numbers)
    [date, ..] if is_date(date) => cells
    _ if has_spoiled_date(cells) => cells
    else => split_words(line) else cells
  }
}

// Whether the numbers have columns of their own, and the date's has something more in it. Splitting
// by words would take that for the volume.
fn has_spoiled_date(cells: [Text]) -> Bool {
  for count in 1..=min(cells.size - 2, 2) {
    if split_words(cells[..count].join(", ")) is none { continue }
    return read_volume(cells[count]) is not none
      and read_issue_numbers(cells[count + 1]) is not none
  }

  false
}

// A note may hold any of the separators, so the real one is whichever ends the date.
fn separator_in(row: Str, usual: csv.Separator = ',') -> csv.Separator {
  line = row.cut('\n').0
  unquoted = line.replace("\"", "")
  for separator in separators {
    (before, some(after)) = unquoted.cut(separator) else continue
    if stops_at_year(before, after) { return separator }
  }

  for separator in separators {
    (before, some(_)) = unquoted.cut(separator) else continue
    if is_date(before) { return separator }
  }

  ['\t', usual, ';'].first_where(separator => line.contains("{Char(separator)}\""))
    else (if line.has('\t') { '\t' } else { usual })
}

// Splits a line such as "14 March 1923 Vol. 1 No. 9" after its date, and before its issue number.
fn split_words(line: Str) -> List<Text>? {
  words = words_in(line)
  for count in 1..=min(words.size, 6) {
    date = without_separator(words[..count].join(" "))
    if is_date(date) and not is_date_range(words[count..]) and not splits_winter(words, count) {
      return [date] + split_after_date(words[count..])
    }
  }

  none
}

fn words_in(text: Str) -> List<Text> { unicode.trim(text).words().list().map(word => Text(word)) }

// Whether these words go on to a second date, as those after "Dec 1950" do in "Dec 1950 - Jan
// 1951".
fn is_date_range(words: [Text]) -> Bool {
  rest = if words is ["-" | "–" | "/" | "to", ..] { words[1..] } else { words }
  rest is [month, year, ..] and not month[0].is_digit() and is_date("{month} {year}")
}

// Whether the first `count` words stop short of the second year in "Winter 1961 - 62".
fn splits_winter(words: [Text], count: Int) -> Bool {
  words is [_, _, "-" | "–" | "/", _, ..]
    and count < 4
    and read_date(words[..4].join(" "))?.precision == :season
}

// A dash after the date stands for a blank volume, unless a volume and a number follow it. Then it
// only sets them off, as in "May 1950 - 1 - 5".
fn split_after_date(words: [Text]) -> List<Text> {
  if words is ["-" | "–", ..] {
    var rest = List.filled_by(words.size - 1, at => words[at + 1])
    if rest.find_where(word => word is "-" | "–") is some(dash)
        and read_volume(rest[..dash].join(" ")) is not none {
      _ = rest.remove(dash)
    }

    cells = split_numbers(rest.join(" "))
    if cells is [volume, number, ..]
        and read_volume(volume) is not none
        and read_issue_numbers(number) is not none {
      return cells
    }
  }

  split_numbers(words.join(" "))
}

fn split_numbers(text: Str) -> List<Text> {
  words = split_at_commas(text).join(" ").words().list().map(word => Text(word))
  var cells = List<Text>(), is_open = false
  for at, word in words {
    is_joiner = (word is "-" | "–" | "/" | "&" | "and" and not cells.is_empty())
      or (words.get(at + 1) is some(next) and completes_double(cells, "{word} {next}"))

    // All that follows the issue number is one note.
    if is_open or is_joiner or completes_double(cells, word) or cells.size == 3 {
      cells[cells.size - 1] += " {word}"
    } else {
      cells.push(word)
    }

    is_open = is_joiner or is_label(word) or (at == 0 and has_initial_for_volume(words))
  }

  cells
}

// "7 + 8" is a double issue, while "7 + insert" has a note.
fn completes_double(cells: [Text], more: Str) -> Bool {
  cells.last() is some(start)
    and read_issue_numbers("{start} {more}") is some((first, last))
    and first < last
}

// "V." is five, except in a line such as "V. 3 No. 7".
fn has_initial_for_volume(words: [Text]) -> Bool {
  ["V.", volume, label, ..] = words else return false
  issue = if is_label(label) { words[2..min(4, words.size)].join(" ") } else { label }
  read_volume(volume) is not none
    and read_issue_numbers(issue) is not none
    and unlabeled(issue, issue_words) != issue
}

fn is_label(word: Str) -> Bool {
  bare = word.lower_ascii().replace(".", "")
  (bare != "v" and volume_words.has(bare)) or word == "v." or issue_words.has(bare)
}

fn without_separator(text: Str) -> Text { text.strip_suffix(",") else text }

fn is_date(text: Str) -> Bool {
  DateOrder.all.any(order => read_date(text, order: order) is not none)
}
