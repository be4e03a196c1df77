// Reads a row by the columns that its heading names.
import csv
import ./cells { separator_in, split_cells, with_whole_date }
import ./commas { may_be_one_number }
import ./entries { Entry }
import ./headings { Columns, Heading }
import ./numbers { read_issue_numbers }
import ./read_date { DateOrder, is_date }
import ./readings { Reading, goes_on_into }
import ./typed_lines { typed_cells }

// A line that begins with its date may have been typed under the heading, in a style of its own.
pub fn separator_under(heading: Heading?, line: Str) -> csv.Separator {
  (some(separator), some(columns)) =
    (heading?.separator, heading?.columns) else return separator_in(line)

  // A download's kind comes after the note, whose line breaks can put it on a later line.
  count = if columns.kind == columns.count - 1 { columns.count - 1 } else { columns.count }
  if columns.date > 0 or split_cells(line, separator).size >= count { return separator }
  separator_in(line, usual: separator)
}

pub fn read_row(
  heading: Heading,
  columns: Columns,
  line: Str,
  split: [Text],
  order: DateOrder,
) -> Reading {
  cells = cells_under(heading, columns, line, split)
  (date, number) = (cells.get(columns.date) else "", cells.get(columns.number) else "")
  volume = columns.volume.map(at => Text(cells.get(at) else "")) else ""
  notes = List
    .filled_by(cells.size, at => Size(at))
    .filter(at => at != columns.date and at != columns.number and at != columns.volume)
    .filter(at => at != columns.kind)
    .map(at => Text(cells[at]))
    .filter(cell => not cell.is_empty())

  entry = Entry { date, volume, number, order }
  if spill_in(cells, columns, notes, line) is some(spill) { return Reading { entry, spill } }
  Reading { entry: Entry { ..entry, note: notes.join(if split.size == 1 { " " } else { ", " }) } }
}

// The cell that may be the rest of the issue number.
fn spill_in(cells: [Text], columns: Columns, notes: [Text], line: Str) -> Text? {
  number = try cells.get(columns.number)

  // A comma among the numbers gives the line a cell too many, unless a note's column takes it up.
  // "Nos. 7" then lacks something, while "Nos. 7-8" is whole.
  is_single = read_issue_numbers(number) is some((first, last)) and first == last
  suspects = (if cells.size > columns.count { cells[columns.number + 1..].list() } else { [] })
    + (if is_single { notes.list() } else { [] })
  if suspects.first_where(cell => goes_on_into(number, cell)) is some(rest) { return rest }

  // A spreadsheet would have quoted a thousands comma, and given each column its cell.
  next = try cells.get(columns.number + 1)
  if cells.size != columns.count and may_be_one_number(number, next, line) { next } else { none }
}

// A line with too few cells for its numbers may have them between spaces.
fn cells_under(heading: Heading, columns: Columns, line: Str, split: [Text]) -> List<Text> {
  date = split.get(columns.date) else ""
  if date.is_empty() { return split }
  is_short = split.size <= columns.number or (split.size == columns.volume and not is_date(date))
  is_typed = columns.date == 0 and (heading.separator is none or is_short)
  if is_typed { typed_cells(line) } else { with_whole_date(split, columns.date) }
}

// The row's cell in a download's column for its kind. It's blank if there's no such column.
pub fn kind_in(cells: [Text], columns: Columns) -> Text {
  at = columns.kind else return ""
  with_whole_date(cells, columns.date).get(at) else ""
}
