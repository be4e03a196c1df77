import ./census { Census }
import ./fixtures { entries_pasted, issues_in, monthly }
import ./layout { lay_out }
import ./paste { read_lines }
import ./run { survey }
import ./span { Span, Tally }
import ./wording

// What the page says of a whole run.
type Report { held: Int, wanted: List<Text> = [], findings: List<Text> }

fn report(lines: [Str]) -> Report {
  census = Census(entries_pasted(lines.join("\n")), [])
  always = Span.of_years(1700, 2099)
  Report {
    held: Tally(census, [], always).held,
    wanted: census.own.ghosts().map(it => "{it.issue.number.describe()} · {it.due()}"),
    findings: lay_out(census).mistakes_in(always).map(wording.caption),
  }
}

test "a No. 1 with the wrong year is the one finding, even as the oldest or newest copy" {
  rest = [monthly(1950, 1), monthly(1951, 2, from: 2), monthly(1952, 3)].join("\n")
  for year in [1950, 1915, 1991] {
    expect report([rest, "January {year}, 2, 1"])
      == Report { held: 36, findings: ["Vol. 2, No. 1 · January {year}"] }
  }
}

test "a new series doesn't fill the old one's holes" {
  expect report([monthly(1950, 1), monthly(1951, 2, from: 2), monthly(1970, 1), monthly(1971, 2)])
    == Report {
      held: 47,
      wanted: ["Vol. 2, No. 1 · January 1951"],
      findings: ["The numbering starts again · January 1970"],
    }
}

test "two copies in order are a new series, and one alone is misdated" {
  first = [monthly(1950, 1), monthly(1951, 2, from: 2), monthly(1952, 3)].join("\n")
  for other in ["Jan 1970, 1, 1", "Dec 1970, 1, 12", "Jun 1971, 2, 6", "Jan 1972, 3, 1"] {
    expect report([first, "Jan 1971, 2, 1", other]).wanted.first() == "Vol. 2, No. 1 · January 1951"
  }

  for date in ["Jan 1971", "Sep 1971", "Jul 1950"] {
    expect report([first, "{date}, 2, 1"])
      == Report { held: 36, findings: ["Vol. 2, No. 1 · {date}"] }
  }
}

test "a new series' misdated copy fills only its own hole" {
  first = [monthly(1950, 1), monthly(1951, 2, from: 2)].join("\n")
  expect report([first, monthly(1970, 1), "Jan 1970, 2, 1", monthly(1971, 2, from: 2)]).wanted
    == ["Vol. 2, No. 1 · January 1951"]
}

test "a No. 1 is flagged even if it belongs at an end of the run" {
  expect report([monthly(1950, 2, from: 10), "Jan 1950, 3, 1"])
    == Report { held: 4, findings: ["Vol. 3, No. 1 · Jan 1950"] }
  expect report([monthly(1950, 1), "Jan 1950, 2, 1"])
    == Report { held: 13, findings: ["Vol. 2, No. 1 · Jan 1950"] }
  expect report([monthly(1950, 1, from: 2), "Jan 1991, 1, 1"])
    == Report { held: 12, findings: ["Vol. 1, No. 1 · Jan 1991"] }
}

test "every January may carry the old year, or the old volume" {
  rest = monthly(1950, 1)
    + "\n"
    + List.filled_by(3, at => monthly(1951 + at, 2 + at, from: 2)).join("\n")
  expect report([rest, "Jan 1950, 2, 1\nJan 1951, 3, 1\nJan 1952, 4, 1"]) == Report {
    held: 48,
    findings: ["Vol. 2, No. 1 · Jan 1950", "Vol. 3, No. 1 · Jan 1951", "Vol. 4, No. 1 · Jan 1952"],
  }

  expect report([rest, "Jan 1951, 1, 1\nJan 1952, 2, 1\nJan 1953, 3, 1"]) == Report {
    held: 48,
    findings: ["Vol. 1, No. 1 · Jan 1951", "Vol. 2, No. 1 · Jan 1952", "Vol. 3, No. 1 · Jan 1953"],
  }
}

test "a misdated copy fills a hole that has a pause in it too" {
  expect report([monthly(1938, 1), "Jan 1938, 2, 1", monthly(1946, 2, from: 2)])
    == Report { held: 24, findings: ["Vol. 2, No. 1 · Jan 1938"] }
}

test "a spring with the old year doesn't move that year's winter" {
  year = "Spring 1951 3 1\nSummer 1951 3 2\nAutumn 1951 3 3\nWinter 1951 3 4"
  expect report(["Spring 1951 4 1", year, "Summer 1952 4 2"])
    == Report { held: 6, findings: ["Vol. 4, No. 1 · Spring 1951"] }
}

test "the year is believed if there are no volumes and the numbers begin again each year" {
  expect report(["Mar 1940, 3\nJan 1950, 1\nFeb 1950, 2\nApr 1950, 4"]).wanted
    == ["No. 3 · March 1950"]
}

test "a copy may belong before a season cover that stands after one of its own months" {
  run = survey(issues_in([
    "1 Aug 1950, 3, 1-2",
    "1 Feb 1952, 1, 0-1\n1 Feb 1952, 1, 1-2",
    "1 Oct 1952, 2, 0-1\nAutumn/Spring 1952, 3, 3-4",
  ]))
  expect run.spines.size == 5
}
