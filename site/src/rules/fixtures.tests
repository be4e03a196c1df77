// Helpers that let a test write its copies as a volunteer would.
import ./dates { month_name }
import ./entries { holdings_of }
import ./issues { Issue }
import ./paste { read_lines }

pub fn issues_in(lines: [Str]) -> List<Issue> {
  entries = read_lines(lines.join("\n")).map(line => line.entry)
  if entries.any(entry => entry.problem() is not none) { panic("a test's lines should all read") }
  holdings_of(entries).map(holding => holding.issue)
}

// Lines for a monthly whose issue numbers are those of its months.
pub fn monthly(year: Int, volume: Int, from: Int = 1, to: Int = 12) -> Text {
  List
    .filled_by(to - from + 1, at => "{month_name(from + at - 1)} {year}, {volume}, {from + at}")
    .join("\n")
}
