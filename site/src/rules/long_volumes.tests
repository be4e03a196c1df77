// Papers whose volumes last more than a year.
import ./census { Census }
import ./fixtures { Report, entries_in, in_volumes, months_from, report_on, seasons_from }
import ./span { Span, wanted }
import ./wording

// Vols. 1 to 5, in 1950 to 1959.
fn quarterly() -> List<Text> { in_volumes(seasons_from(1950, 40), 8) }

fn without(lines: [Text], from: Int, to: Int) -> List<Text> { lines[..from] + lines[to..] }

fn numbers_wanted(report: Report) -> List<Text> { report.wanted.map(it => Text(it.cut(':').0)) }

fn numbers(volume: Int, from: Int, to: Int) -> List<Text> {
  List.filled_by(to - from + 1, at => "Vol. {volume}, No. {from + at}")
}

test "the lost first year of a two-year volume is wanted" {
  expect report_on(without(quarterly(), 16, 20)) == Report {
    count: "36 of 40",
    copies: 36,
    wanted: [
      "Vol. 3, No. 1: Spring 1954",
      "Vol. 3, No. 2: Summer 1954",
      "Vol. 3, No. 3: Autumn 1954",
      "Vol. 3, No. 4: Winter 1954–55",
    ],
  }

  monthly = report_on(without(in_volumes(months_from(1950, 120), 24), 48, 60))
  expect (monthly.count, monthly.pauses, monthly.mistakes) == ("108 of 120", 0, 0)
  expect numbers_wanted(monthly) == numbers(3, 1, 12)
}

test "a loss from the middle of one two-year volume to the middle of the next is no pause" {
  (from, count) = each((5, "32 of 40"), (3, "30 of 40"))
  report = report_on(without(quarterly(), 7 + from, 20))
  expect (report.count, report.pauses, report.mistakes) == (Text(count), 0, 0)
  expect numbers_wanted(report) == numbers(2, from, 8) + numbers(3, 1, 4)
}

test "a library's list of such a loss is known to exist" {
  (ours, theirs) = (without(quarterly(), 12, 20).join("\n"), quarterly()[12..20].join("\n"))
  wants = wanted(Census(entries_in([ours]), entries_in([theirs])), [], Span.of_years(1950, 1959))
  expect wants.map(wording.numbers_of) == numbers(2, 5, 8) + numbers(3, 1, 4)
  expect wants.all(it => wording.evidence_for(it) == "Known to exist")
}

test "a pause between two-year volumes wants nothing, whether or not the numbers run on" {
  dates = seasons_from(1950, 16) + seasons_from(1956, 24)
  running = List.filled_by(40, at => "{dates[at]}, {at / 8 + 1}, {at + 1}")
  for lines in [in_volumes(dates, 8), running] {
    expect report_on(lines) == Report { count: "40 of 40", copies: 40, pauses: 1 }
  }
}
