// Splits pasted text into entries, one to a line. It may come from a spreadsheet or be typed
// freely. A row whose quoted cell has line breaks counts as one line.
import csv
import ./cells { first_row, split_cells }
import ./entries { Entry, Problem }
import ./facts { Fact, Kind }
import ./headings { Heading, heading_of }
import ./numbers { read_issue_numbers }
import ./read_date { DateOrder, is_date, read_date }
import ./readings { Reading }
import ./sheet_rows { kind_in, read_row, separator_under }
import ./typed_lines { read_typed, typed_cells }

// `heading` is the text of the one that it stands under. `entry` and `spill` are its `Reading`'s.
// `kind` is its cell in a download's column for that, and is otherwise blank.
pub data PastedLine {
  key number: Int,
  text: Text,
  heading: Text?,
  entry: Entry,
  spill: Text?,
  kind: Text,
}

// A line that doesn't give its kind is of the `usual` one.
pub fn PastedLine.fact(self, usual: Kind) -> Fact fails Problem {
  kind = if @kind.is_empty() { usual } else { kind_named(@kind) else fail Problem.kind }

  // Part of a number would pass for another issue's. A mark on months doesn't use the number.
  if @spill is not none and kind != :months { fail @entry.problem() else Problem.number }
  Fact.read(kind, @entry)
}

// Its numbers as they were typed.
pub fn PastedLine.label(self) -> Text {
  if @spill is some(spill) { "{@entry.label()}, {spill}" } else { @entry.label() }
}

pub fn PastedLine.problem(self) -> Problem? {
  _ = @fact(:held) catch problem { return problem }
  none
}

fn kind_named(cell: Str) -> Kind? {
  Kind.all.first_where(kind => kind.title.equals_no_case_ascii(cell))
}

// Blank lines and column headings are left out. Any other line is returned, readable or not.
pub fn read_lines(pasted: Str, order: DateOrder = :day_first) -> List<PastedLine> {
  plain = pasted.replace("\r\n", "\n").replace("\r", "\n").replace("\u{feff}", "")
  texts = plain.lines()
  var lines = List<PastedLine>(), heading: Heading? = none, next = 0
  while next < texts.size {
    start = next
    separator = separator_under(heading, texts[start])
    row = first_row(texts[start..], separator, line => looks_like_copy(line, separator))
    next += row.lines
    text = texts[start..next].join("\n")
    if row.cells.all(cell => cell.is_empty()) { continue }

    // A copy or a mark that was taken for a heading would be lost.
    kind = heading?.columns.map(columns => kind_in(row.cells, columns)) else ""
    if heading_of(text) is some(found)
        and not row.cells.any(cell => is_value(cell))
        and kind_named(kind) is none {
      heading = found
      continue
    }

    Reading { entry, spill } = if heading is some(above) and above.columns is some(columns) {
      read_row(above, columns, text, row.cells, order)
    } else {
      read_typed(text, order)
    }

    lines.push(PastedLine { number: start + 1, text, heading: heading?.text, entry, spill, kind })
  }

  lines
}

// The text of these lines, with their headings, so that they're read in the same way again.
pub fn text_of(lines: [PastedLine]) -> Text {
  var texts = List<Text>(), heading: Text? = none
  for line in lines {
    if line.heading != heading and line.heading is some(text) { texts.push(text) }
    heading = line.heading
    texts.push(line.text)
  }

  texts.join("\n")
}

// The order under which more of the dates can be read, or else the usual one.
pub fn likely_order(pasted: Str, usual: DateOrder = :day_first) -> DateOrder {
  dates = read_lines(pasted).map(line => line.entry.date)
  day_first = dates.count(date => read_date(date, order: :day_first) is not none)
  month_first = dates.count(date => read_date(date, order: :month_first) is not none)
  if month_first == day_first { return usual }
  if month_first > day_first { :month_first } else { :day_first }
}

// A column may be called "V" or "X", so a number only counts if it's in figures.
fn is_value(cell: Str) -> Bool {
  is_date(cell) or (read_issue_numbers(cell) is not none and cell.bytes.any(it => it.is_digit()))
}

// Two of a date, a volume and an issue number are enough, since the line may have a slip in it.
fn looks_like_copy(line: Str, separator: csv.Separator) -> Bool {
  [split_cells(line, separator), typed_cells(line)].any(
    cells => cells.count(cell => is_value(cell)) >= 2
  )
}
