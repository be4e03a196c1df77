// "Winter 1961" opens its year in some papers, and closes it in others.
import ./fixtures { Report, census_of, issues_in, months_from, report_on, without }
import ./run { survey }
import ./span { Span, Tally }

type Quarter = Int where 0 <= it < 4
type Losses = List<Bool> where it.size <= 8

// The first volume begins in `first_quarter`. Two whole years come before the losses, and one
// after.
test "each year of a quarterly counts its own four issues, held or wanted" (
  opens_with_winter: Bool,
  first_quarter: Quarter,
  runs_on: Bool,
  losses: Losses,
) {
  seasons = ["Winter", "Spring", "Summer", "Autumn", "Winter"]
  var lines = List<Text>(), missing = List.filled(6, 0)
  for quarter in first_quarter..24 {
    if losses.get(quarter - 12) == true {
      missing[quarter / 4] += 1
      continue
    }

    count = quarter - first_quarter
    season = seasons[quarter % 4 + (if opens_with_winter { 0 } else { 1 })]
    number = 1 + if runs_on { count } else { count % 4 }
    lines.push("{season} {1960 + quarter / 4}, {count / 4 + 1}, {number}")
  }

  census = census_of(issues_in(lines))
  expect not census.own.gaps.any(gap => gap.is_pause() or gap.is_mistake())
  for year in 1..6 {
    tally = Tally(census, [], Span.of_years(1960 + year, 1960 + year))
    expect (Int(tally.held), Int(tally.missing)) == (4 - missing[year], missing[year])
  }
}

// Three years of a paper with no volumes, from 1950. "Spring+1" gives the year after its No. 1's.
fn three_years(covers: [Str]) -> List<Text> {
  List.filled_by(3 * covers.size, at => {
    (season, later) = covers[at % covers.size].cut('+')
    "{season} {1950 + at / covers.size + (later?.to_int() else 0)}, {at % covers.size + 1}"
  })
}

const school_year = ["Autumn", "Winter", "Spring+1", "Summer+1"]

test "a whole quarterly with no volumes wants nothing, though its numbers run across New Year" {
  covers = each(school_year, ["Spring", "Summer", "Autumn", "Winter+1"])
  expect report_on(three_years(covers)) == Report { count: "12 of 12", copies: 12 }
}

test "such a quarterly wants just the issue that it has lost" {
  expect report_on(without(three_years(school_year), 6, 7))
    == Report { count: "11 of 12", copies: 11, wanted: ["No. 3: Spring 1952"] }
}

// Five years of numbers, from No. 1 in `first_quarter`. Copies at the `with_volume` places give
// one. The losses are from the middle three years.
type Places = List<Place> where it.size <= 8
type Place = Int where 0 <= it < 20

type Quarterly {
  opens_with_winter: Bool,
  first_quarter: Quarter,
  runs_on: Bool,
  with_volume: Places,
  losses: Places,
}

// The month that the issue should stand under.
fn Quarterly.month(self, at: Int) -> Int {
  (year, quarter) = (1960 + (at + @first_quarter) / 4, (at + @first_quarter) % 4)
  month_index(year, if @opens_with_winter { max(3 * quarter, 1) } else { 3 * quarter + 3 })
}

fn Quarterly.line(self, at: Int) -> Text {
  season = ["Winter", "Spring", "Summer", "Autumn"][(@month(at) + 1) / 3 % 4]
  volume = if @with_volume.has(at) { "{at / 4 + 1}" } else { "" }
  "{season} {@month(at) / 12}, {volume}, {1 + if @runs_on { at } else { at % 4 }}"
}

test "each winter stands at its own end of the year, whichever copies leave out their volume" (
  paper: Quarterly,
) {
  places = List.filled_by(20, at => at)
  lost = places.filter(at => 4 <= at < 16 and paper.losses.has(at))
  kept = places.filter(at => not lost.has(at))
  run = survey(issues_in(kept.map(at => paper.line(at))))
  expect run.spines.map(it => it.printed.date.month()) == kept.map(at => paper.month(at))

  // Without volumes, a whole year's loss skips no number, which makes it a pause.
  if lost.any(at => [1, 2, 3].all(more => lost.has(at + more))) { return }

  // Three years in a row that stop at one number are a yearly pause.
  if not paper.runs_on and [7, 11, 15].all(at => lost.has(at)) { return }
  expect run.ghosts().map(it => it.issue.date.month()) == lost.map(at => paper.month(at))
  expect not run.gaps.any(gap => gap.is_pause() or gap.is_mistake())
}

test "no two losses move the winters of a paper that's numbered by the calendar year" {
  covers = each(["Spring", "Summer", "Autumn", "Winter"], ["Winter", "Spring", "Summer", "Autumn"])
  lines = three_years(covers)
  truth = issues_in(lines).map(it => it.date)
  for later in 0..12 {
    for earlier in 0..later {
      kept = List.filled_by(12, at => at).filter(at => at != earlier and at != later)
      expect issues_in(kept.map(at => lines[at])).map(it => it.date) == kept.map(at => truth[at])
    }
  }
}

test "a winter isn't put among the issues of the monthly that the paper was before" {
  earlier = List.filled_by(20, at => Text("{months_from(1949, 20)[at]}, {at % 12 + 1}"))
  dates = issues_in(earlier + three_years(school_year)).map(it => it.date)
  expect dates.filter(it => it.is_winter()).map(it => it.describe())
    == ["Winter 1950–51", "Winter 1951–52", "Winter 1952–53"]
}

test "a winter that gives both years isn't taken for a second copy of the next" {
  var lines = three_years(school_year)
  lines[1] = "Winter 1950-51, 2"
  expect report_on(lines) == Report { count: "12 of 12", copies: 12 }
}
