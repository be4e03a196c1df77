// A copy with the wrong year, and how it's told from a new series.
import ./fixtures { Report, issues_in, monthly, report_on }
import ./run { survey }

test "a No. 1 with the wrong year is the one finding, even as the oldest or newest copy" {
  rest = monthly(1950, 1) + monthly(1951, 2, from: 2) + monthly(1952, 3)
  for year in [1950, 1915, 1991] {
    expect report_on(rest + ["January {year}, 2, 1"])
      == Report { count: "36 of 36", copies: 36, mistakes: ["Vol. 2, No. 1 · January {year}"] }
  }
}

test "a new series doesn't fill the old one's holes" {
  expect report_on(
    monthly(1950, 1) + monthly(1951, 2, from: 2) + monthly(1970, 1) + monthly(1971, 2)
  )
    == Report {
      count: "47 of 48",
      copies: 47,
      wanted: ["Vol. 2, No. 1: January 1951"],
      mistakes: ["The numbering starts again · January 1970"],
    }
}

test "two copies in order are a new series, and one alone is misdated" {
  first = monthly(1950, 1) + monthly(1951, 2, from: 2) + monthly(1952, 3)
  for other in ["Jan 1970, 1, 1", "Dec 1970, 1, 12", "Jun 1971, 2, 6", "Jan 1972, 3, 1"] {
    expect report_on(first + ["Jan 1971, 2, 1", other]).wanted.first()
      == "Vol. 2, No. 1: January 1951"
  }

  for date in ["Jan 1971", "Sep 1971", "Jul 1950"] {
    expect report_on(first + ["{date}, 2, 1"])
      == Report { count: "36 of 36", copies: 36, mistakes: ["Vol. 2, No. 1 · {date}"] }
  }
}

test "a new series' misdated copy fills only its own hole" {
  first = monthly(1950, 1) + monthly(1951, 2, from: 2)
  expect report_on(first + monthly(1970, 1) + ["Jan 1970, 2, 1"] + monthly(1971, 2, from: 2)).wanted
    == ["Vol. 2, No. 1: January 1951"]
}

test "a No. 1 is flagged even if it belongs at an end of the run" {
  expect report_on(monthly(1950, 2, from: 10) + ["Jan 1950, 3, 1"])
    == Report { count: "4 of 4", copies: 4, mistakes: ["Vol. 3, No. 1 · Jan 1950"] }
  expect report_on(monthly(1950, 1) + ["Jan 1950, 2, 1"])
    == Report { count: "13 of 13", copies: 13, mistakes: ["Vol. 2, No. 1 · Jan 1950"] }
  expect report_on(monthly(1950, 1, from: 2) + ["Jan 1991, 1, 1"])
    == Report { count: "12 of 12", copies: 12, mistakes: ["Vol. 1, No. 1 · Jan 1991"] }
}

test "every January may carry the old year, or the old volume" {
  rest = monthly(1950, 1) + [2, 3, 4].flat_map(volume => monthly(1949 + volume, volume, from: 2))
  expect report_on(rest + ["Jan 1950, 2, 1", "Jan 1951, 3, 1", "Jan 1952, 4, 1"]) == Report {
    count: "48 of 48",
    copies: 48,
    mistakes: ["Vol. 2, No. 1 · Jan 1950", "Vol. 3, No. 1 · Jan 1951", "Vol. 4, No. 1 · Jan 1952"],
  }

  expect report_on(rest + ["Jan 1951, 1, 1", "Jan 1952, 2, 1", "Jan 1953, 3, 1"]) == Report {
    count: "48 of 48",
    copies: 48,
    mistakes: ["Vol. 1, No. 1 · Jan 1951", "Vol. 2, No. 1 · Jan 1952", "Vol. 3, No. 1 · Jan 1953"],
  }
}

test "a misdated copy fills a hole that has a pause in it too" {
  expect report_on(monthly(1938, 1) + ["Jan 1938, 2, 1"] + monthly(1946, 2, from: 2))
    == Report { count: "24 of 24", copies: 24, mistakes: ["Vol. 2, No. 1 · Jan 1938"] }
}

test "a spring with the old year doesn't move that year's winter" {
  year: List<Text> = ["Spring 1951 3 1", "Summer 1951 3 2", "Autumn 1951 3 3", "Winter 1951 3 4"]
  expect report_on(["Spring 1951 4 1"] + year + ["Summer 1952 4 2"])
    == Report { count: "6 of 6", copies: 6, mistakes: ["Vol. 4, No. 1 · Spring 1951"] }
}

test "the year is believed if there are no volumes and the numbers begin again each year" {
  expect report_on(["Mar 1940, 3", "Jan 1950, 1", "Feb 1950, 2", "Apr 1950, 4"]).wanted
    == ["No. 3: March 1950"]
}

test "a copy may belong before a season cover that stands after one of its own months" {
  run = survey(issues_in([
    "1 Aug 1950, 3, 1-2",
    "1 Feb 1952, 1, 0-1",
    "1 Feb 1952, 1, 1-2",
    "1 Oct 1952, 2, 0-1",
    "Autumn/Spring 1952, 3, 3-4",
  ]))
  expect run.spines.size == 5
}
