// However many copies there are of an issue, it's counted once.
import ./dates { month_name }
import ./fixtures { always, census_of, issues_in, monthly }
import ./papers { Scheme }
import ./span { Span, Tally }

fn held(lines: [Text], span: Span = always) -> Int {
  Tally(census_of(issues_in(lines)), [], span).held
}

type Place = Int where 0 <= it < 36
type Places = List<Place> where it.size <= 8
type Slip = Int where -6 <= it <= 6

// A monthly's issue, by its months from January 1950, with its year out by `slip`.
fn line_for(at: Int, scheme: Scheme, width: Int = 1, slip: Int = 0) -> Text {
  (volume, first) = (scheme.volume_in_print(at, 12), scheme.number(at, 12))
  number = if width == 1 { "{first}" } else { "{first}-{first + width - 1}" }
  "{month_name(at)} {1950 + at / 12 + slip}, {volume}, {number}"
}

test "entering any copy again with any wrong year never raises the count" (
  scheme: Scheme,
  again: Place,
  slip: Slip,
) {
  whole = List.filled_by(36, at => line_for(at, scheme))

  // Vol. 1, No. 1 at an end of the shelf may begin a series.
  if again == 0 and not (0 <= slip < 3) { return }
  expect held(whole + [line_for(again, scheme, slip: slip)]) == 36
}

test "a month's issue adds nothing beside the double that fills its number" (
  scheme: Scheme,
  doubles: Places,
  halves: Places,
) {
  // Each double takes an even month and the next, and may be dated by either.
  var lines = List<Text>()
  for at in 0..36 by 2 {
    (first, second) = (line_for(at, scheme), line_for(at + 1, scheme))
    double = line_for(at, scheme, width: 2)
    if doubles.has(at) {
      lines.extend([double, second])
    } else if halves.has(at) {
      lines.extend([first, double.replace(month_name(at), month_name(at + 1))])
    } else {
      lines.extend([first, second])
    }
  }

  expect held(lines) == 36
}

test "a number goes to the double, or to the earlier of two" {
  spring = monthly(1950, 1, to: 6)
  august = Span { from: 1950 * 12 + 7, to: 1950 * 12 + 7 }
  expect held(spring + ["Jul 1950, 1, 7-8", "Aug 1950, 1, 8"], span: august) == 0
  expect held(spring + ["Jul 1950, 1, 7", "Aug 1950, 1, 7-8"], span: august) == 2
  expect held(spring + ["Jul 1950, 1, 7-8", "Aug 1950, 1, 8-9"], span: august) == 1
}

test "a double only takes a number of its own volume, within three months" {
  spring = monthly(1950, 1, to: 4) + ["May 1950, 1, 5-6"]
  expect held(spring + ["Aug 1950, 1, 6", "Sep 1950, 1, 7"]) == 7
  expect held(spring + ["Aug 1950, , 6", "Sep 1950, 1, 7"]) == 7
  expect held(spring + ["Sep 1950, 1, 6", "Oct 1950, 1, 7"]) == 8
  expect held(["Nov 1950, 1, 1-2", "Jan 1951, 2, 1", "Feb 1951, 2, 2"]) == 4
}

test "another copy of a double doesn't take it out of reach of its number" {
  lines: List<Text> = ["Jun 1950, 1, 5-6", "Sep 1950, 1, 6"]
  expect held(lines) == 2 and held(lines + ["May 1950, 1, 5-6"]) == 2
}

test "a lone misprint counts, though another copy has its printed numbers" {
  expect held(
    monthly(1950, 1, to: 6) + ["Jul 1950, 1, 7-8", "Sep 1950, 1, 8"] + monthly(1950, 1, from: 10)
  ) == 12
  expect held(
    monthly(1950, 1) + monthly(1951, 2, to: 5) + ["Jun 1951, 1, 6"] + monthly(1951, 2, from: 7)
  ) == 24
}

test "of several flagged copies of an issue that's otherwise lost, one counts" {
  rest = monthly(1950, 1, to: 5) + monthly(1950, 1, from: 7) + monthly(1951, 2) + monthly(1952, 3)
  expect held(rest + ["Jun 1951, 1, 6", "Jun 1952, 1, 6"]) == 36
  expect held(rest + ["Jun 1951, 1, 6-7"]) == 36
}

test "with no volumes, another year's number doesn't stand for a flagged copy" {
  lines =
    monthly(1950, 1) + monthly(1951, 1, to: 2) + monthly(1951, 1, from: 4) + ["Jun 1951, 1, 3"]
  without_volumes = lines.map(line => line.replace(", 1, ", ", , "))
  expect held(without_volumes) == 24
  expect held(without_volumes + ["Mar 1951, , 3"]) == 24
}

test "a new series counts its own issues" {
  expect held(monthly(1950, 1) + monthly(1970, 1, from: 5, to: 6)) == 14
  expect held(monthly(1950, 1) + ["Jan 1970, 1, 1"]) == 13
}

test "a double's second number isn't taken for a misprint of one more at the end of a volume" {
  next = monthly(1951, 2)
  expect held(monthly(1950, 1, to: 10) + ["Nov 1950, 1, 11-12", "Dec 1950, 1, 12"] + next) == 24
  expect held(monthly(1950, 1, to: 10) + ["Nov-Dec 1950, 1, 11-12", "Jan 1951, 1, 12"] + next) == 24
  expect held(monthly(1950, 1, to: 9) + ["Oct 1950, 1, 10-11", "Nov 1950, 1, 11"] + next) == 23
  expect held(monthly(1950, 1, to: 11) + ["Dec 1950, 1, 11-12"] + next) == 24

  // Here December and No. 12 are both free.
  expect held(monthly(1950, 1, to: 10) + ["Nov-Dec 1950, 1, 10-11"] + next) == 24
  expect held(monthly(1950, 1, to: 9) + ["Oct-Nov 1950, 1, 10-11", "Dec 1950, 1, 11"] + next) == 24
}
