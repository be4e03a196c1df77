// Quotation marks make one cell of several lines, unless they're stray.
import csv
import ./entries { Entry }
import ./facts { Fact, Kind }
import ./fixtures { always, entries_pasted }
import ./marks { Mark }
import ./paste { read_lines, text_of }
import ./span { Span }
import ./spreadsheet { to_csv }

fn notes_in(text: Str) -> List<Text> { entries_pasted(text).map(entry => entry.note) }

type Piece = Int where 0 <= it < 14
type Note = List<Piece> where it.size <= 8
type Notes = List<Note> where it.size <= 4
type Separator = Int where 0 <= it < 3

fn note_of(picks: Note) -> Text {
  pieces = [
    "Box 4", "\n", "\n\n", "May 1920, 1, 5", "May 1920\t1\t5", "Date,Issue,Volume", ",", ";", "\t",
    "\"", " ", "=", "7", "é",
  ]
  picks.map(pick => Text(pieces[pick])).join("")
}

fn copies_with(notes: [Text]) -> List<Entry> {
  List.filled_by(notes.size, at => Entry {
    date: "Jan 1950",
    volume: "7",
    number: "{at + 1}",
    note: notes[at],
  })
}

test "a quoted cell is one cell, with all of its text, in any column" (
  notes: Notes,
  separator: Separator,
  column: Piece,
) {
  copies = copies_with(notes.map(note => "See {note_of(note)} too"))
  var writer = csv.Writer.for_programs([csv.Separator(','), ';', '\t'][separator])
  has_heading = column < 4
  var names: List<Text> = ["Date", "Volume", "Issue"]
  names.insert(min(column, 3), "Notes")
  if has_heading { writer.write_row(names) }
  for entry in copies {
    var cells: List<Text> = [entry.date, entry.volume, entry.number]
    cells.insert(min(column, 3), entry.note)
    writer.write_row(cells)
  }

  expect entries_pasted(writer.take_text()) == copies
}

test "any note reads back from a download" (notes: Notes) {
  copies = copies_with(notes.map(note => Text(note_of(note).trim())))
  expect entries_pasted(to_csv(copies.map(it => Fact.held(it)))) == copies
}

type Month = Int where always.from <= it <= always.to

fn fact_of(kind: Kind, note: Text, one: Month, other: Month, volume: Piece?) -> Fact {
  dates = ["Jan 1950", "1950-05", "March 14, 1923", "Winter 1961-62"]
  entry = Entry {
    date: dates[one % 4],
    volume: volume.map(it => "{it}") else "",
    number: "1",
    note,
  }

  months = Span { from: min(one, other), to: max(one, other) }
  match kind {
    :held => :held(entry)
    :known => :known(entry)
    :issue => :mark(Mark { subject: :issue(volume.map(it => Int(it)), other, one), reason: note })
    :months => :mark(Mark { subject: :months(months), reason: note })
  }
}

test "each row of a download reads back as what it was, whichever choice the paste box has" (
  rows: List<(Kind, Note, Month, Month, Piece?)>,
) {
  written = rows.map(it => fact_of(it.0, note_of(it.1).trim(), it.2, it.3, it.4))
  for usual in [Kind.held, :known] {
    expect read_lines(to_csv(written)).map(line => line.fact(usual)) == written
  }
}

test "a reason that lists the names of columns isn't a heading" {
  reason = each("See;Date;Issue;too", "See\tDate\tIssue\ttoo", "See,Date,Issue,too", "a\t\"\nb")
  written = [fact_of(:months, reason, 23400, 23450, none), fact_of(:known, "", 23400, 23400, 1)]
  expect read_lines(to_csv(written)).map(line => line.fact(:held)) == written
}

table Quoting  | text: Str {
  plain        | "Box 4"
  ditto        | "\""
  spaced_ditto | " \" "
  never_closed | "\"torn"
  quoted       | "\"Box 4\""
  inches       | "a 2\" tear"
}

test "ditto marks and quotes that are never closed join no lines" (
  rows: List<(Quoting, Bool)>,
  separator: Separator,
  is_note_first: Bool,
) {
  var lines = List<Text>()
  if is_note_first { lines.push("Notes|Date|Volume|Issue") }
  for at, (note, is_readable) in rows {
    cover = "{if is_readable { "Jan" } else { "Jnu" }} 1950|7|{at + 1}"
    lines.push(if is_note_first { "{note.text}|{cover}" } else { "{cover}|{note.text}" })
  }

  read = read_lines(lines.join("\n").replace("|", [",", ";", "\t"][separator]))
  expect read.map(line => line.problem() is none) == rows.map(row => row.1)
}

test "a note may begin or end with a line break, or follow a space" {
  expect notes_in("Jan 1950,7,1,\"\nBox 4, damp\"") == ["Box 4, damp"]
  expect notes_in("Jan 1950,7,1,\"See\nMay 1920, 1, 5\n\"") == ["See\nMay 1920, 1, 5"]
  expect notes_in("Note,Date,No.\n\"Box 4\n\",Jan 1950,1") == ["Box 4"]
  expect notes_in("Jan 1950, 7, 1, \"See\r\nMay 1920, 1, 5\"") == ["See\nMay 1920, 1, 5"]
}

test "a title that's typed in quotation marks keeps them" {
  expect notes_in(`May 1950, 1, 5, "Jubilee"`) == [`"Jubilee"`]
}

test "a ditto mark isn't closed by an inch mark, or by the one beside it" {
  expect notes_in("Feb 1950,7,2,\"\nMar 1950,7,3,torn 2\"") == [`"`, `torn 2"`]
  expect entries_pasted("Date,Box,Shelf,Issue,Volume,Pages\nFeb 1950,\",\",2,7,8")[0].label()
    == "Vol. 7, No. 2"
}

test "a row that can't be read stays in the box with all of its lines" {
  text = "Apl 1950|7|4|\"See\nMay 1920, 1, 5, in full\"".replace("|", each(",", ";", "\t"))
  lines = read_lines("{text}\nMay 1950,7,5")
  expect lines.map(line => line.number) == [1, 3] and text_of(lines[..1]) == text
}

test "a heading's name may be wrapped" {
  expect entries_pasted("\"Issue\nnumber\",\"Cover\ndate\"\n101,Jan 1950")[0].label() == "No. 101"
}

test "a note that lists the names of columns isn't a heading" {
  expect notes_in("Jan 1950;7;1;See ,Date,Issue,Volume too") == ["See ,Date,Issue,Volume too"]
}
