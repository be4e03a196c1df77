// Writes the copies and records as a spreadsheet, which can be opened again in the paste dialog.
import csv
import ./facts { Fact, kind_column }
import ./read_date { depends_on_order }

pub fn to_csv(facts: [Fact]) -> Text {
  // As words, a double issue's 7-8 is marked so that a spreadsheet won't turn it into a date.
  var writer = csv.Writer.for_people(',', [:general, :words, :words, :words, :words])
  writer.write_row(["Date", "Volume", "Issue", "Note", kind_column])
  for fact in facts {
    entry = fact.entry()

    // The file has no way to say which way round 3/4/1923 was meant.
    date = if depends_on_order(entry.date) { entry.date_in_words() } else { entry.date }
    writer.write_row([
      date,
      entry.volume,
      entry.number,
      unlike_ditto(entry.note),
      fact.kind().title,
    ])
  }

  "\u{feff}{writer.take_text()}"
}

// A quotation mark between two commas would be read as a ditto mark. A no-break space keeps the
// note's own commas away from its marks, and is trimmed off when it's read.
fn unlike_ditto(note: Str) -> Text {
  if note.starts_with(",") or note.ends_with(",") { "\u{a0}{note}\u{a0}" } else { note }
}
