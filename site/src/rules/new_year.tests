// A cover whose months cross New Year may give either of its years.
import ./dates { month_index, month_name }
import ./fixtures { february_to_november, five_years, issues_in, monthly }
import ./papers { Scheme }

type Pace = Int where 1 <= it <= 3
type Share = Int where 1 <= it <= 3
type Place = Int where 0 <= it < 12
type Loss { from: u8, issues: Place }
type Losses = List<Loss> where it.size <= 6

// Its other issues come `pace` months apart. The cover for New Year has up to three months on each
// side of it, and is at this `place` in its volume.
type Paper { scheme: Scheme, pace: Pace, before: Share, after: Share, place: Place }

// The first and last months of each issue in six years.
fn Paper.months(self) -> List<(Int, Int)> {
  var all = List<(Int, Int)>()
  for year in 1950..1956 {
    january = month_index(year, 1)
    all.push((january - @before, january + @after - 1))
    for at in 0..(12 - @before - @after) / @pace {
      all.push((january + @after + at * @pace, january + @after + at * @pace))
    }
  }

  all
}

fn Paper.numbers(self, at: Int) -> Text {
  length = @months().size / 6
  count = at + @place % length
  "{@scheme.volume_in_print(count, length)}, {@scheme.number(count, length)}"
}

// The third year is never lost, nor the issue on each side of it.
test "a cover that gives one of its two years is read as if it gave both" (
  paper: Paper,
  losses: Losses,
  gives_later_year: List<Bool>,
) {
  all = paper.months()
  var in_full = List<Text>(), as_printed = List<Text>()
  for at, (from, to) in all {
    is_spared = all.size / 3 - 1 <= at <= all.size / 2 + 1
    if not is_spared and losses.any(it => 0 <= at - Int(it.from) % all.size <= it.issues) {
      continue
    }

    (first, last, numbers) = (month_name(from), month_name(to), paper.numbers(at))
    year = if gives_later_year.get(to / 12 - 1950) == false { from / 12 } else { to / 12 }
    in_full.push("{first} {from / 12} - {last} {to / 12}, {numbers}")
    as_printed.push("{first}/{last} {year}, {numbers}")
  }

  expect issues_in(as_printed) == issues_in(in_full)
}

// The year in which the first line's cover begins.
fn year_of(lines: [Text]) -> Int { issues_in(lines)[0].date.first.year }

test "one neighbor is enough, whichever year the cover gives" {
  (numbers, neighbor) = each(
    ("1, 11", "Nov 1950, 1, 10"),
    ("1, 11", "Feb 1950, 1, 1"),
    ("1, 11", "Feb 1951, 2, 1"),
    ("1, 11", "Feb 1952, 3, 1"),
    ("2, 1", "Nov 1950, 1, 11"),
    ("2, 11", "Nov 1950, 1, 10"),
    ("1, 11-12", "Nov 1950, 1, 10"),
    (", 11", "Nov 1950, , 10"),
    (", 11", "Feb 1951, 2, 12"),
    ("1, 11", "Jan 1951, 1, 11"),
    ("1, 11", "Dec/Jan 1950-51, 1, 11"),
  )
  expect year_of(["Dec/Jan {each(1950, 1951)}, {numbers}", neighbor]) == 1950
}

test "two seasons can cross New Year too" {
  expect year_of(["Autumn/Spring {each(1950, 1951)}, 1, 3-5", "Summer 1950, 1, 2"]) == 1950
}

test "a cover that gives both of its years stays where it says" {
  expect year_of(["Dec/Jan 1951-52, 1, 11", "Nov 1950, 1, 10"]) == 1951
}

test "beside a pause or a new series, the cover stays with its own volume" {
  later = each(monthly(1952, 2, from: 2), monthly(1956, 2, from: 2), monthly(1951, 1, from: 2))
  volume = if later[0].ends_with(", 1, 2") { 9 } else { 1 }
  expect year_of(
    ["Dec/Jan {each(1950, 1951)}, {volume}, 12"] + monthly(1950, volume, to: 11) + later
  ) == 1950
}

test "a neighbor with the wrong year doesn't carry the cover off" {
  rest = five_years(february_to_november(1), without: ["Nov 1950"])
  expect year_of(["Dec/Jan {each(1950, 1951)}, 1, 11", "Nov 1951, 1, 10"] + rest) == 1950
}

test "where the numbers fit both ends of the year or neither, the cover begins in it" {
  others = each(
    "",
    "Dec/Jan 1952, , 1",
    "Jun 1930, 7, 6",
    "Nov 1950, , 11\nFeb 1951, , 2\nNov 1951, , 11",
    "Dec/Jan 1950, , 1\nFeb 1951, , 2\nNov 1951, , 11",
  )
  expect year_of(["Dec/Jan 1951, , 1", others]) == 1951
}
