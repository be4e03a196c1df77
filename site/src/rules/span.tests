import ./fixtures { census_of, entries_in, issues_in, monthly }

test "a double counts twice, a duplicate once, and a pause not at all" {
  lines: List<Text> = [
    "Jan 1950 1 1", "Jan 1950 1 1", "Feb-Mar 1950 1 2-3", "May 1950 1 5", "Dec 1950 1 6",
  ]
  tally = Tally(census_of(issues_in(lines)), [], Span.of_years(1950, 1950))
  expect tally == Tally { held: 5, missing: 1 }
  expect tally.percent() == 83
}

test "a span takes in both of its ends, and can cut through a gap" {
  census = census_of(issues_in(monthly(1950, 1, to: 3) + monthly(1950, 1, from: 8)))
  span = Span { from: month_index(1950, 3), to: month_index(1950, 5) }
  expect Tally(census, [], span) == Tally { held: 1, missing: 2 }
  expect wanted(census, [], span).map(want => want.issue().number.first) == [4, 5]
  expect span.describe() == "March 1950–May 1950"
  expect Tally(census, [], Span.of_years(1951, 1951)).percent() is none
}

expect Tally { held: 999, missing: 1 }.percent() == 99
expect Span.of_years(1959, 1950).describe() == "1950–1959"
expect Span.of_years(1950, 1950).starting(month_index(1952, 6)).describe() == "June 1952"

test "a single number that's repeated the next month is a misprint, and counts" {
  census =
    census_of(issues_in(monthly(1950, 1, to: 3) + ["Apr 1950, 1, 3"] + monthly(1950, 1, from: 5)))
  run = census.own
  expect (run.spines[3].printed.number.first, run.spines[3].counted_number().first) == (3, 4)
  expect Tally(census, [], Span.of_years(1950, 1950)) == Tally { held: 12, missing: 0 }
}

test "a known double is listed once among the ghosts, and counts as two missing in its first month" {
  census = Census(
    entries_in(["Oct 1950, 1, 10", "Mar 1951, 1, 15"]),
    entries_in(["Dec/Jan 1950-51, 1, 12-13"]),
  )
  span = Span.of_years(1950, 1951)
  expect wanted(census, [], span).map(want => want.issue().number.first) == [11, 12, 14]
  expect Tally(census, [], span) == Tally { held: 2, missing: 4 }
  expect Tally(census, [], Span.of_years(1951, 1951)) == Tally { held: 1, missing: 1 }
}
