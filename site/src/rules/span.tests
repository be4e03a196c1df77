import ./fixtures { issues_in, monthly }
import ./run { survey }

test "a double counts twice, a duplicate once, and a pause not at all" {
  lines = "Jan 1950 1 1\nJan 1950 1 1\nFeb-Mar 1950 1 2-3\nMay 1950 1 5\nDec 1950 1 6"
  tally = Tally(survey(issues_in([lines])), Span.of_years(1950, 1950))
  expect tally == Tally { held: 5, missing: 1 }
  expect tally.percent() == 83
}

test "a span takes in both of its ends, and can cut through a gap" {
  run = survey(issues_in([monthly(1950, 1, to: 3), monthly(1950, 1, from: 8)]))
  span = Span { from: month_index(1950, 3), to: month_index(1950, 5) }
  expect Tally(run, span) == Tally { held: 1, missing: 2 }
  expect wanted(run, span).map(ghost => ghost.issue.number.first) == [4, 5]
  expect span.describe() == "March 1950–May 1950"
  expect Tally(run, Span.of_years(1951, 1951)).percent() is none
}

expect Tally { held: 999, missing: 1 }.percent() == 99
expect Span.of_years(1959, 1950).describe() == "1950–1959"
expect Span.of_years(1950, 1950).starting(month_index(1952, 6)).describe() == "June 1952"

test "a single number that's repeated the next month is a misprint, and counts" {
  run = survey(issues_in([monthly(1950, 1, to: 3), "Apr 1950, 1, 3", monthly(1950, 1, from: 5)]))
  expect (run.spines[3].printed.number.first, run.spines[3].counted_number().first) == (3, 4)
  expect Tally(run, Span.of_years(1950, 1950)) == Tally { held: 12, missing: 0 }
}
