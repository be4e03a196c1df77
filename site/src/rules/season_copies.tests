// A second copy of a season cover, whose date a volunteer has put in other words.
import ./dates { month_name }
import ./fixtures { Report, in_volumes, report_on, seasons_from }

test "a second copy of a winter that gives its other year is the same issue" {
  lines = in_volumes(seasons_from(1980, 8), 4)
  expect report_on(lines + ["Winter 1981, 1, 4"]) == Report { count: "8 of 8", copies: 9 }
}

type Quarter = Int where 0 <= it < 4
type Place = Int where 0 <= it < 16
type Places = List<Place> where it.size <= 5

// Four volumes, the first of which begins in `first_quarter`.
type Quarterly { opens_with_winter: Bool, first_quarter: Quarter, runs_on: Bool, losses: Places }

// The first month of the issue's season.
fn Quarterly.month(self, at: Int) -> Int { 1960 * 12 + 2 + 3 * (at + @first_quarter) }

fn Quarterly.line(self, at: Int, date: Str) -> Text {
  "{date}, {at / 4 + 1}, {1 + if @runs_on { at } else { at % 4 }}"
}

fn Quarterly.cover(self, at: Int) -> Text {
  month = @month(at)
  year = (month + (if @opens_with_winter { 1 } else { 0 })) / 12
  @line(at, "{["Spring", "Summer", "Autumn", "Winter"][month % 12 / 3]} {year}")
}

// Each month of the season that begins in this one, a day in each, and a winter's three names.
fn other_words_for(month: Int) -> List<Text> {
  months = List.filled_by(3, at => Text("{month_name(month + at)} {(month + at) / 12}"))
  year = month / 12
  winters: List<Text> = ["Winter {year}", "Winter {year + 1}", "Winter {year}-{year + 1}"]
  months + months.map(it => Text("14 {it}")) + (if month % 12 == 11 { winters } else { [] })
}

fn numbers_wanted(report: Report) -> Report {
  Report { ..report, wanted: report.wanted.map(it => Text(it.cut(':').0)) }
}

test "a second copy changes nothing but the count of copies, however it names its season" (
  paper: Quarterly,
  twice: Place,
) {
  kept = List.filled_by(16, at => at).filter(at => at == twice or not paper.losses.has(at))
  lines = kept.map(at => paper.cover(at))
  once = numbers_wanted(report_on(lines))
  for date in other_words_for(paper.month(twice)) {
    expect numbers_wanted(report_on(lines + [paper.line(twice, date)]))
      == Report { ..once, copies: once.copies + 1 }
  }
}
