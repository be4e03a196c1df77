// A second copy of a season cover, whose date a volunteer has put in other words.
import ./dates { month_name, season_start }
import ./fixtures { Report, in_volumes, issues_in, monthly, report_on, seasons_from }
import ./run { survey }

test "a second copy of a winter that gives its other year is the same issue" {
  lines = in_volumes(seasons_from(1980, 8), 4)
  expect report_on(lines + ["Winter 1981, 1, 4"]) == Report { count: "8 of 8", copies: 9 }
}

test "a library's winter that gives its other year is one that we own" {
  lines = in_volumes(seasons_from(1980, 8), 4)
  expect report_on(lines, known: ["Winter 1981, 1, 4", "Winter 1982, 2, 4"])
    == Report { count: "8 of 8", copies: 8 }
}

test "a second copy moves no spine from where the paper's other issues stand" {
  (lines, second) = each(
    (
      ["Winter 1950 1 1", "Summer 1950 1 3", "Winter 1951 2 1", "Spring 1951 2 2"],
      "Winter 1950-51 2 1",
    ),
    (monthly(1950, 1), "Spring 1950 1 5"),
    (["1950-04-01 1 13", "1950-04-08 1 14", "1950-04-15 1 15"], "Spring 1950 1 14"),
  )
  expect survey(issues_in(lines + [second])) == survey(issues_in(lines))
}

type Quarter = Int where 0 <= it < 4
type Place = Int where 0 <= it < 16
type Places = List<Place> where it.size <= 5

// Four volumes, the first of which begins in `first_quarter`.
type Quarterly { opens_with_winter: Bool, first_quarter: Quarter, runs_on: Bool, losses: Places }

// The first month of the issue's season.
fn Quarterly.month(self, at: Int) -> Int { 1960 * 12 + 2 + 3 * (at + @first_quarter) }

fn Quarterly.line(self, at: Int, date: Str) -> Text {
  "{date}, {at / 4 + 1}, {1 + if @runs_on { at } else { at % 4 }}"
}

fn Quarterly.cover(self, at: Int) -> Text {
  month = @month(at)
  year = (month + (if @opens_with_winter { 1 } else { 0 })) / 12
  @line(at, "{["Spring", "Summer", "Autumn", "Winter"][month % 12 / 3]} {year}")
}

// Each month of the season that begins in this one, a day in each, and a winter's three names.
fn other_words_for(month: Int) -> List<Text> {
  months = List.filled_by(3, at => Text("{month_name(month + at)} {(month + at) / 12}"))
  year = month / 12
  winters: List<Text> = ["Winter {year}", "Winter {year + 1}", "Winter {year}-{year + 1}"]
  months + months.map(it => Text("14 {it}")) + (if month % 12 == 11 { winters } else { [] })
}

// The second copy's date may be the one that's shown, and that the ghosts are dated by.
fn without_dates(report: Report) -> Report {
  mistakes = report.mistakes.map(it => Text(it.cut_text(" · ").0))
  Report { ..report, wanted: report.numbers_wanted(), mistakes }
}

test "a second copy changes nothing but the count of copies, however it names its season" (
  paper: Quarterly,
  twice: Place,
) {
  kept = List.filled_by(16, at => at).filter(at => at == twice or not paper.losses.has(at))
  lines = kept.map(at => paper.cover(at))

  // Where losses have left nothing to place a winter by, a second copy may rightly move it.
  dates = issues_in(lines).map(it => season_start(it.date.month()))
  if dates != kept.map(at => paper.month(at)) { return }

  once = without_dates(report_on(lines))
  for date in other_words_for(paper.month(twice)) {
    expect without_dates(report_on(lines + [paper.line(twice, date)]))
      == Report { ..once, copies: once.copies + 1 }
  }
}
