import ./census { Census }
import ./dates { month_index, month_name }
import ./entries { Entry }
import ./fixtures { always, census_with, entries_in, monthly }
import ./layout { lay_out }
import ./marks { Mark }
import ./recorded { Covers, Markings, Month, entries_of, marks_on }
import ./span { Span, wanted }

fn notice(copies: [Text], known: [Text] = [], marks: [Mark] = []) -> List<Text> {
  census = census_with(copies, known)
  lines_for(wanted(census, marks, always), lay_out(census, marks: marks).items)
    .map(line => "{line.numbers()}: {line.date()}")
}

// Lines for a monthly with no volumes, whose numbers begin again each January.
fn yearly(year: Int, without: [Int] = []) -> List<Text> {
  List
    .filled_by(12, at => at + 1)
    .filter(number => not without.has(number))
    .map(number => "{month_name(number - 1)} {year}, , {number}")
}

test "three in a row share a line, and two don't" {
  expect notice(
    monthly(1950, 1, to: 2) + monthly(1950, 1, from: 5, to: 6) + monthly(1950, 1, from: 10)
  )
    == [
      "Vol. 1, No. 3: March 1950",
      "Vol. 1, No. 4: April 1950",
      "Vol. 1, Nos. 7 to 9: July 1950 to September 1950",
    ]
  expect notice(monthly(1950, 1)).is_empty()
}

test "numbers that follow each other across a year of our copies aren't a row" {
  expect notice(
    yearly(1950, without: [3]) + yearly(1951, without: [4]) + yearly(1952, without: [5])
  ) == ["No. 3: March 1950", "No. 4: April 1951", "No. 5: May 1952"]
}

test "nor are they across a year that was never printed" {
  mark = Mark { subject: :months(Span { from: month_index(1951, 5), to: month_index(1952, 4) }) }
  copies =
    yearly(1949) + yearly(1950) + ["Jan 1951, , 1", "Feb 1951, , 2", "Aug 1952, , 8"] + yearly(1953)
  expect notice(copies, marks: [mark]) == [
    "No. 3: March 1951",
    "No. 4: April 1951",
    "Nos. 5 to 7: May 1952 to July 1952",
    "Nos. 9 to 12: September 1952 to December 1952",
  ]
}

test "a misdated copy ends a row where it stands, and where it belongs" {
  copies = monthly(1950, 1, to: 2)
    + ["Jun 1951, 1, 6"]
    + monthly(1950, 1, from: 10)
    + monthly(1951, 2, to: 2)
    + monthly(1951, 2, from: 11)
  expect notice(copies) == [
    "Vol. 1, Nos. 3 to 5: March 1950 to May 1950",
    "Vol. 1, Nos. 7 to 9: July 1950 to September 1950",
    "Vol. 2, Nos. 3 to 5: March 1951 to May 1951",
    "Vol. 2, Nos. 6 to 10: June 1951 to October 1951",
  ]
}

test "neither a pause nor a record that's set aside ends a row" {
  known: List<Text> = ["Apr 1950, 1, 4", "Oct 1950, 1, 5", "Nov 1950, 1, 6"]
  expect notice(monthly(1950, 1, to: 3), known: known)
    == ["Vol. 1, Nos. 4 to 6: April 1950 to November 1950"]
  expect notice(yearly(1949), known: ["Jan 1950, , 1", "Feb 1950, , 2", "Mar 1951, , 3"])
    == ["Nos. 1 to 3: January 1950 to March 1951"]
  expect notice(monthly(1950, 1, to: 3) + monthly(1950, 1, from: 9), known: ["Jun 1950, 7, 40"])
    == ["Vol. 1, Nos. 4 to 8: April 1950 to August 1950"]
}

test "numbers that are a guess keep a line each" {
  expect notice(monthly(1950, 1, to: 3) + ["Jul 1950, 1, 10", "Aug 1950, 1, 11", "Sep 1950, 1, 12"])
    == [
      "Vol. 1, No. 4 (or thereabouts): April 1950",
      "Vol. 1, No. 5 (or thereabouts): May 1950",
      "Vol. 1, No. 6 (or thereabouts): June 1950",
    ]
}

test "a known double is one of the three, and fills both of its numbers" {
  expect notice(monthly(1950, 1, to: 9), known: ["Nov-Dec 1950, 1, 11-12"])
    == ["Vol. 1, No. 10: October 1950", "Vol. 1, No. 11-12: November–December 1950"]
  expect notice(monthly(1950, 1, to: 8), known: ["Nov-Dec 1950, 1, 11-12"])
    == ["Vol. 1, Nos. 9 to 11-12: September 1950 to November–December 1950"]
  expect notice(monthly(1950, 1, to: 5) + monthly(1950, 1, from: 10), known: [
    "Jul-Aug 1950, 1, 7-8",
  ]) == ["Vol. 1, Nos. 6 to 9: June 1950 to September 1950"]
}

test "a known misprint is asked for by its printed number" {
  expect notice(monthly(1950, 1, to: 2) + monthly(1950, 1, from: 10), known: ["Jun 1950, 1, 60"])
    == [
      "Vol. 1, Nos. 3 to 5: March 1950 to May 1950",
      "Vol. 1, No. 60: June 1950",
      "Vol. 1, Nos. 7 to 9: July 1950 to September 1950",
    ]
}

test "a row shows its known issues' volume, and the numbers at its ends, as entered" {
  copies = monthly(1950, 3, from: 8)
  expect notice(copies, known: ["Jan 1950, III, 01"])
    == ["Vol. III, Nos. 01 to 7: January 1950 to July 1950"]
  expect notice(copies, known: ["Jan 1950, Vol. III, No. 1", "Jul 1950, III, 7a"])
    == ["Vol. III, Nos. 1 to 7a: January 1950 to July 1950"]
  expect notice(monthly(1950, 3, to: 2) + monthly(1950, 3, from: 8), known: ["May 1950, iii, 5"])
    == ["Vol. iii, Nos. 3 to 7: March 1950 to July 1950"]
}

test "a known issue that writes the volume in another way begins a new row" {
  expect notice(monthly(1950, 3, from: 8), known: ["Jan 1950, III, 1", "May 1950, 3, 5"]) == [
    "Vol. III, Nos. 1 to 4: January 1950 to April 1950",
    "Vol. 3, Nos. 5 to 7: May 1950 to July 1950",
  ]
}

// The volume and each number that a neighbor would take a line to ask for.
fn asked_by(line: Str) -> List<(Text, Int)> {
  (volume, some(issues)) = line.cut_text("No") else panic("a line has a number")
  figures = issues.replace("-", " ").words().list().filter_map(word => word.to_int())
  (first, last) = (figures[0], figures[figures.size - 1])
  List.filled_by(last - first + 1, at => (Text(volume), first + at))
}

test "read back, the lines ask for just what the wanted list does, in its order" (
  ours: Covers,
  theirs: Covers,
  markings: Markings,
  from: Month,
) {
  census = Census(entries_of(ours), entries_of(theirs))
  marks = marks_on(census, markings)
  for span in [always, always.starting(month_index(1950, 1) + from)] {
    wants = wanted(census, marks, span)
    lines = lines_for(wants, lay_out(census, marks: marks).items)
    expect lines.flat_map(line => asked_by(line.numbers()))
      == wants.flat_map(want => asked_by(wording.numbers_of(want)))
  }
}

type Whereabouts = ours | known | lost | unprinted
type Spell { whereabouts: Whereabouts, months: Int where 1 <= it <= 13 }
type Spells = List<Spell> where it.size <= 8

fn share_a_row(one: Want, next: Want, unwanted_months: [Int]) -> Bool {
  (before, after) = (asked_by(wording.numbers_of(one))[0], asked_by(wording.numbers_of(next))[0])
  after == (before.0, before.1 + 1)
    and not [one, next].any(it => wording.evidence_for(it).ends_with("unsure"))
    and not unwanted_months.any(it => one.issue().date.month() < it < next.issue().date.month())
}

// The model goes by the ticket's words and by the dates, and knows nothing of the shelf.
test "an orderly monthly's rows end just where a slow model's do" (
  has_volumes: Bool,
  spells: Spells,
) {
  opening = List.filled(36, Whereabouts.ours)
  history = opening + spells.flat_map(it => List.filled(it.months, it.whereabouts)) + opening
  var copies = List<Entry>(), known = List<Entry>(), marks = List<Mark>()
  for at, whereabouts in history {
    volume = if has_volumes { "{at / 12 + 1}" } else { "" }
    entry = Entry { date: "{month_name(at)} {1950 + at / 12}", volume, number: "{at % 12 + 1}" }
    month = month_index(1950, 1) + at
    match whereabouts {
      :ours => copies.push(entry)
      :known => known.push(entry)
      :unprinted => marks.push(Mark { subject: :months(Span { from: month, to: month }) })
      :lost => {}
    }
  }

  census = Census(copies, known)
  wants = wanted(census, marks, always)
  unwanted = census.holdings.map(it => it.issue.date.month())
    + census.whole.ghosts().filter(it => not wants.has(:ghost(it))).map(it => it.issue.date.month())
  var rows = List<List<Want>>()
  for at, want in wants {
    if at == 0 or not share_a_row(wants[at - 1], want, unwanted) { rows.push([]) }
    rows[rows.size - 1].push(want)
  }

  expect lines_for(wants, lay_out(census, marks: marks).items).map(line => line.wants)
    == rows.flat_map(row => if row.size < 3 { row.map(it => List.filled(1, it)) } else { [row] })
}
