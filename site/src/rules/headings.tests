// A sheet's heading says which of its columns is which.
import csv
import random
import ./entries { Entry }
import ./fixtures { Choice, chosen, entries_pasted, split }
import ./forms { Form }
import ./paste { read_lines, text_of }

type Row { date: Choice, form: Form, box: Choice, remark: Choice }
type Rows = List<Row> where it.size <= 4

type Sheet {
  names: (Choice, Choice, Choice),
  has_volumes: Bool,
  separator: Choice,
  seed: u8,
  rows: Rows,
}

type Sheets = List<Sheet> where it.size <= 3

// Returns the sheet's text, with its columns shuffled, and the entries that it holds.
fn Sheet.written(self) -> (Text, List<Entry>) {
  heading: List<Text> = [
    chosen(["Date", "DATE", "Cover date", "Issue date", "Date of issue"], @names.0),
    chosen(["Issue", "No.", "Issue number", "Number", "Issue #", "nr"], @names.1),
    "Box",
    "#",
    "Remarks",
    chosen(["Volume", "Vol.", "Volume no.", "VOL"], @names.2),
  ]
  var order = List.filled_by(if @has_volumes { 6 } else { 5 }, at => at)
  var rng = random.new(@seed)
  rng.shuffle(edit order)

  var writer = csv.Writer.for_programs([csv.Separator(','), ';', '\t'][@separator % 3])
  writer.write_row(order.map(at => heading[at]))
  var entries = List<Entry>()
  for count, row in @rows {
    dates = ["Jan 1950", "March 14, 1923", "1950-05", "Winter 1961-62", "Apl 1950", "1984", ""]
    notes = ["", "Box 4", "7", "May 1920", "torn, damp; see\tover", `a 2" tear`, "no", "date"]

    // "Nos. 7" is refused beside an 8, which has its own test.
    is_plural = row.form.issue_word == :nos and row.form.ending.more == 0
    form = Form { ..row.form, issue_word: if is_plural { :no } else { row.form.issue_word } }
    entry = form.entry(chosen(dates, row.date))
    cells = [
      entry.date,
      entry.number,
      chosen(notes, row.box),
      "{count}",
      chosen(notes, row.remark),
      entry.volume,
    ]
    writer.write_row(order.map(at => cells[at]))
    entries.push(Entry {
      ..entry,
      volume: if @has_volumes { entry.volume } else { "" },
      note: order
        .filter(at => 2 <= at <= 4 and not cells[at].is_empty())
        .map(at => cells[at])
        .join(", "),
    })
  }

  (writer.take_text(), entries)
}

test "the order of a sheet's named columns never changes a copy's date, volume or number" (
  sheets: Sheets,
) {
  written = sheets.map(sheet => sheet.written())
  expect entries_pasted(written.map(it => it.0).join("")) == written.flat_map(it => it.1)
}

test "a heading holds up to the next, and lines before the first are read as usual" {
  expect split(
    "Jan 1950,7,1\nDate,No.,Vol.\nFeb 1950,2,7\n\nMar 1950,3,7\nDate,Volume\nApr 1950,7,4"
  ) == ["Jan 1950|7|1|", "Feb 1950|7|2|", "Mar 1950|7|3|", "Apr 1950|7|4|"]
}

test "a line may be typed under a heading that begins with the date" {
  heading =
    each("Date, Issue, Volume", "Date\tIssue\tVolume", "Date Issue Volume", "Date Issue No. Vol.")
  for line in [
    "March 14, 1923, 2, 7, Box 4",
    "March 14, 1923\t2\t7\tBox 4",
    "March 14, 1923 2 7 Box 4",
  ] {
    expect split("{heading}\n{line}") == ["March 14, 1923|7|2|Box 4"]
  }

  expect split("Date Issue Notes\nJan 1950 101 Box 4") == ["Jan 1950||101|Box 4"]
}

test "the comma in a date doesn't end its column, wherever that is" {
  expect split("Issue, Date, Volume\n2, March 14, 1923, 7") == ["March 14, 1923|7|2|"]
}

test "a line that doesn't suit its heading is refused, and isn't read some other way" {
  sheet = each(
    "Date,Volume,Issue\nJan 1950,7",
    "Date,Issue,Volume\n1984,5,2",
    "Date,Issue,Volume\nJan 1950, Vol. 7, No. 1",
    "Date,Issue,Volume\nJan 1950, Nos. 7, 8, 3",
    "Date,Volume,Issue,Note\nJan 1950,3,Nos. 7,8",
    "Note,Date,Volume,Issue\n8,Jan 1950,3,Nos. 7",
    "Issue,Volume,Date\nJan 1950,7,1",
  )
  expect read_lines(sheet).map(line => line.problem() is none) == [false]
}

test "a volume may be the number after the issue's" {
  expect split("Date,Volume,Issue\nJan 1950,2,Nos. I") == ["Jan 1950|2|Nos. I|"]
  expect split("Date,Issue,Volume\nJan 1950,Nos. 6-7,8") == ["Jan 1950|8|Nos. 6-7|"]
}

test "any lines that are left in the box are read as they were" (
  sheets: Sheets,
  are_left: List<Bool>,
) {
  lines = read_lines("Apl 1950, 7, 4\n{sheets.map(sheet => sheet.written().0).join("")}")
  left = lines.filter(line => are_left.get(line.number % 16) == true)
  expect read_lines(text_of(left)).map(it => (it.entry, it.spill))
    == left.map(it => (it.entry, it.spill))
}

test "a copy whose notes say \"date\" and \"no\" isn't taken for a heading" {
  expect split("Date,Issue,Lacks,Bound\nApl 1950,4,date,no") == ["Apl 1950||4|date, no"]
}
