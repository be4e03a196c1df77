// Splits rows into cells. A CSV reader can't do it, since people also type quotation marks as ditto
// marks, or leave them open, and it would run on from those into the lines below.
import csv
import unicode
import ./commas { cell_up_to_comma }
import ./read_date { is_date, stops_at_year }

pub const separators: List<csv.Separator> = ['\t', ';', ',']

// A row takes more than one line if a quoted cell has a line break.
pub data Row { cells: List<Text>, lines: Int }

// A cell's text, how many more lines it takes, and where it ends in the last of them.
type Cell { text: Text, more_lines: Int, end: Int }

// Reads the row that these lines begin with. `is_copy` says whether a line could be a row by
// itself.
pub fn first_row(lines: [Str], separator: csv.Separator, is_copy: fn(Str) -> Bool) -> Row {
  var cells = List<Text>(), at = 0, start = 0
  loop {
    rest = from_byte(lines[at], start)
    cell = quoted_cell(lines[at..], start, separator, is_copy) else {
      plain = if separator == ',' {
        cell_up_to_comma(rest, start > 0)
      } else {
        rest.cut(separator).0
      }

      Cell { text: plain, more_lines: 0, end: start + plain.size }
    }

    cells.push(csv.unescape_formula(unicode.trim(cell.text)))
    at += cell.more_lines
    if cell.end == lines[at].size { return Row { cells, lines: at + 1 } }
    start = cell.end + 1
  }
}

// The cells of a text that's known to be one row.
pub fn split_cells(row: Str, separator: csv.Separator) -> List<Text> {
  first_row(row.split_text("\n"), separator, _ => false).cells
}

// A note may hold any of the separators, so the real one is whichever ends the date.
pub fn separator_in(row: Str, usual: csv.Separator = ',') -> csv.Separator {
  line = row.cut('\n').0
  unquoted = line.replace("\"", "")
  for separator in separators {
    (before, some(after)) = unquoted.cut(separator) else continue
    if stops_at_year(before, after) { return separator }
  }

  for separator in separators {
    (before, some(_)) = unquoted.cut(separator) else continue
    if is_date(before) { return separator }
  }

  ['\t', usual, ';'].first_where(separator => line.contains("{Char(separator)}\""))
    else (if line.has('\t') { '\t' } else { usual })
}

// The comma in "March 14, 1923" doesn't end a cell.
pub fn with_whole_date(cells: [Text], at: Size) -> List<Text> {
  (some(first), some(second)) = (cells.get(at), cells.get(at + 1)) else return cells
  is_cut = not (is_date(first) or stops_at_year(first, second)) and is_date("{first}, {second}")
  if is_cut {
    cells[..at].list() + [Text("{first}, {second}")] + cells[at + 2..].list()
  } else {
    cells
  }
}

pub fn words_in(text: Str) -> List<Text> {
  unicode.trim(text).words().list().map(word => Text(word))
}

// It's none if the cell doesn't begin with a quotation mark, or that's a stray one.
fn quoted_cell(
  lines: [Str],
  start: Int,
  separator: csv.Separator,
  is_copy: fn(Str) -> Bool,
) -> Cell? {
  typed = from_byte(lines[0], start)
  var inside: List<Str> = [try without_spaces(typed).strip_prefix("\"")]
  while closing_quote(inside[inside.size - 1]) is none { inside.push(try lines.get(inside.size)) }

  last = inside[inside.size - 1]
  close = try closing_quote(last)
  after = without_spaces(from_byte(last, close + 1))
  if not after.is_empty() and after[0] != separator { return none }
  inside[inside.size - 1] = last.first_bytes(close)

  // A mark that has a cell to itself may be a ditto.
  opens_alone =
    inside[0].cut(separator).0.trim().is_empty() and (inside.size > 1 or inside[0].has(separator))
  closes_alone = match inside[inside.size - 1].cut_last(separator) {
    (_, some(before_mark)) => before_mark.trim().is_empty()
    (before_mark, none) =>
      before_mark.trim().is_empty() and inside.size > 1 and not after.is_empty()
  }

  if opens_alone and closes_alone { return none }
  if (opens_alone or closes_alone) and inside.size > 1 and inside.any(line => is_copy(line)) {
    return none
  }

  // After a space, marks that hold nothing together are part of the text, as a title's are.
  if typed[0] == ' ' and inside is [text] and not text.has(separator) { return none }
  Cell {
    text: inside.join("\n").replace("\"\"", "\""),
    more_lines: inside.size - 1,
    end: lines[inside.size - 1].size - after.size,
  }
}

// Two quotation marks together stand for one in the text.
fn closing_quote(text: Str) -> Size? { text.replace("\"\"", "  ").bytes.find('"') }

fn from_byte(text: Str, start: Int) -> Str { text.last_bytes(text.size - start) }

fn without_spaces(text: Str) -> Str { text.trim_start_chars(ascii_set(" ")) }
