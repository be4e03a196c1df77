// Helpers that let a test write its copies as a volunteer would. They give and take lines as a
// list, so `+` puts them together. One choice of an `each` may have several lines in one item.
import ./census { Census }
import ./dates { Season, month_name }
import ./entries { Entry }
import ./issues { Issue }
import ./layout { lay_out }
import ./listings { Listing, listings_of }
import ./marks { Mark }
import ./paste { read_lines }
import ./span { Span, Tally, wanted, whole_run }
import ./wording

// Every year that a cover may give.
pub const always = Span.of_years(1700, 2099)

// The entry of each line, even of one that can't be read. None may be just part of a number.
pub fn entries_pasted(text: Str) -> List<Entry> {
  lines = read_lines(text)
  expect lines.all(line => line.spill is none)
  lines.map(line => line.entry)
}

// The same, with bars between the date, the volume, the issue number and the note.
pub fn split(text: Str) -> List<Text> {
  entries_pasted(text).map(it => [it.date, it.volume, it.number, it.note].join("|"))
}

pub fn entries_in(lines: [Text]) -> List<Entry> {
  entries = entries_pasted(lines.join("\n"))
  if entries.any(entry => entry.problem() is not none) { panic("a test's lines should all read") }
  entries
}

pub fn issues_in(lines: [Text]) -> List<Issue> {
  listings_of(entries_in(lines)).map(it => it.issue)
}

// Lines for a monthly whose issue numbers are those of its months.
pub fn monthly(year: Int, volume: Int, from: Int = 1, to: Int = 12) -> List<Text> {
  List.filled_by(to - from + 1, at => "{month_name(from + at - 1)} {year}, {volume}, {from + at}")
}

// Lines for Vols. 1 to 5, in 1950 to 1954. Every year has the same covers, written as in
// "June 6, Summer 7-8". The dates in `without` are left out.
pub fn five_years(covers: Str, without: [Str] = []) -> List<Text> {
  var lines = List<Text>()
  for volume in 1..=5 {
    for cover in covers.split_text(", ") {
      (period, some(number)) = cover.cut_last(' ') else panic("a cover needs a number")
      date = "{period} {1949 + volume}"
      if not without.has(date) { lines.push("{date}, {volume}, {number}") }
    }
  }

  lines
}

pub const with_summer: Text =
  "Jan 1, Feb 2, Mar 3, Apr 4, May 5, June 6, Summer 7-8, Sep 9, Oct 10, Nov 11, Dec 12"

pub const with_summer_and_winter: Text =
  "Feb 1, Mar 2, Apr 3, May 4, June 5, Summer 6, Sep 7, Oct 8, Nov 9, Winter 10"

pub const with_long_summer: Text =
  "Jan 1, Feb 2, Mar 3, Apr 4, May 5, Summer 6, Sep 7, Oct 8, Nov 9, Dec 10"

// The covers from February to November, numbered from `first`.
pub fn february_to_november(first: Int) -> Text {
  List.filled_by(10, at => "{month_name(at + 1).first_bytes(3)} {first + at}").join(", ")
}

pub fn census_with(copies: [Text], known: [Text] = []) -> Census {
  Census(entries_in(copies), entries_in(known))
}

// The census of a shelf with no records, whose entries don't matter.
pub fn census_of(issues: [Issue]) -> Census {
  entry = Entry { date: "", volume: "", number: "" }
  Census.of_copies(List.filled_by(issues.size, at => Listing {
    position: at,
    entry,
    issue: issues[at],
  }))
}

// Dates in a row, from the first of `year`. A winter gives the year that it closes.
pub fn seasons_from(year: Int, count: Int) -> List<Text> {
  List.filled_by(count, at => "{Season.all[at % 4].title} {year + at / 4}")
}

pub fn months_from(year: Int, count: Int) -> List<Text> {
  List.filled_by(count, at => "{month_name(at)} {year + at / 12}")
}

// A line for each date, with `length` numbers to a volume.
pub fn in_volumes(dates: [Text], length: Int) -> List<Text> {
  List.filled_by(dates.size, at => "{dates[at]}, {at / length + 1}, {at % length + 1}")
}

// What the page says of the whole run. `copies` is the count on that tab.
pub data Report {
  count: Text,
  copies: Int,
  wanted: List<Text> = [],
  pauses: Int = 0,
  mistakes: List<Text> = [],
}

pub fn report_on(lines: [Text], known: [Text] = [], marks: [Mark] = []) -> Report {
  census = census_with(lines, known)
  shelf = lay_out(census, marks: marks)
  whole = whole_run(census) else panic("a test's shelf shouldn't be empty")
  tally = Tally(census, marks, whole)
  Report {
    count: "{tally.held} of {tally.expected()}",
    copies: census.holdings.count(it => whole.has(it.issue.date)),
    wanted: wanted(census, marks, whole).map(it => "{wording.numbers_of(it)}: {wording.due(it)}"),
    pauses: shelf.pauses_in(whole).size,
    mistakes: shelf.mistakes_in(whole).map(wording.caption),
  }
}

// The wanted list without its dates.
pub fn Report.numbers_wanted(self) -> List<Text> { @wanted.map(it => Text(it.cut(':').0)) }

// Those numbers of a volume, as the wanted list gives them.
pub fn of_volume(volume: Int, numbers: [Int]) -> List<Text> {
  numbers.map(number => "Vol. {volume}, No. {number}")
}

// Vols. 1 to 5 of a monthly, from September 1950. Each runs from September to June.
pub fn school_years() -> List<Text> {
  months = months_from(1950, 66)
  in_volumes(List.filled_by(50, at => months[8 + at / 10 * 12 + at % 10]), 10)
}

// The lines but for those from one place up to another.
pub fn without(lines: [Text], from: Int, to: Int) -> List<Text> { lines[..from] + lines[to..] }

// A generated pick among some ways to write a thing.
pub type Choice = Int where 0 <= it < 60

pub fn chosen(choices: [Str], choice: Choice) -> Text { choices[choice % choices.size] }
