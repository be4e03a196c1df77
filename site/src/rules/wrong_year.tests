import ./entries { holdings_of }
import ./fixtures { monthly }
import ./layout { lay_out }
import ./paste { read_lines }
import ./run { survey }
import ./span { Span, Tally }
import ./wording

// What the page says of a whole run.
type Report { held: Int, wanted: List<Text> = [], findings: List<Text> }

fn report(lines: [Str]) -> Report {
  holdings = holdings_of(read_lines(lines.join("\n")).map(line => line.entry))
  run = survey(holdings.map(it => it.issue))
  always = Span.of_years(1700, 2099)
  Report {
    held: Tally(run, always).held,
    wanted: run.ghosts().map(it => "{it.issue.number.describe()} · {it.due()}"),
    findings: lay_out(run, holdings).mistakes_in(always).map(wording.caption),
  }
}

test "a No. 1 with the wrong year is the one finding, even as the oldest or newest copy" {
  rest = [monthly(1950, 1), monthly(1951, 2, from: 2), monthly(1952, 3)].join("\n")
  for year in [1950, 1915, 1991] {
    expect report([rest, "January {year}, 2, 1"])
      == Report { held: 36, findings: ["Vol. 2, No. 1 · January {year}"] }
  }
}

test "a new series doesn't fill the old one's holes" {
  expect report([monthly(1950, 1), monthly(1951, 2, from: 2), monthly(1970, 1), monthly(1971, 2)])
    == Report {
      held: 47,
      wanted: ["Vol. 2, No. 1 · January 1951"],
      findings: ["The numbering starts again · January 1970"],
    }
}
