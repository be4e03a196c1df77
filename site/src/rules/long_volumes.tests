// Papers whose volumes last more than a year.
import time { Date }
import ./census { Census }
import ./dates { CoverDate }
import ./fixtures {
  Report, census_with, in_volumes, months_from, of_volume, report_on, seasons_from, without,
}
import ./issues { Issue }
import ./numbers { Number }
import ./papers { day_after, day_of }
import ./rhythm { Rhythm }
import ./run { survey }
import ./span { Span, wanted }
import ./wording

// Vols. 1 to 5, in 1950 to 1959.
fn quarterly() -> List<Text> { in_volumes(seasons_from(1950, 40), 8) }

fn numbers(volume: Int, from: Int, to: Int) -> List<Text> {
  of_volume(volume, List.filled_by(to - from + 1, at => from + at))
}

test "the lost first year of a two-year volume is wanted" {
  expect report_on(without(quarterly(), 16, 20)) == Report {
    count: "36 of 40",
    copies: 36,
    wanted: [
      "Vol. 3, No. 1: Spring 1954",
      "Vol. 3, No. 2: Summer 1954",
      "Vol. 3, No. 3: Autumn 1954",
      "Vol. 3, No. 4: Winter 1954–55",
    ],
  }

  monthly = report_on(without(in_volumes(months_from(1950, 120), 24), 48, 60))
  expect (monthly.count, monthly.pauses, monthly.mistakes.size) == ("108 of 120", 0, 0)
  expect monthly.numbers_wanted() == numbers(3, 1, 12)
}

test "a loss from the middle of one two-year volume to the middle of the next is no pause" {
  (from, count) = each((5, "32 of 40"), (3, "30 of 40"))
  report = report_on(without(quarterly(), 7 + from, 20))
  expect (report.count, report.pauses, report.mistakes.size) == (Text(count), 0, 0)
  expect report.numbers_wanted() == numbers(2, from, 8) + numbers(3, 1, 4)
}

test "a library's list of such a loss is known to exist" {
  (ours, theirs) = (without(quarterly(), 12, 20), quarterly()[12..20])
  wants = wanted(census_with(ours, known: theirs), [], Span.of_years(1950, 1959))
  expect wants.map(wording.numbers_of) == numbers(2, 5, 8) + numbers(3, 1, 4)
  expect wants.all(it => wording.evidence_for(it) == "Known to exist")
}

test "a pause between two-year volumes wants nothing, whether or not the numbers run on" {
  dates = seasons_from(1950, 16) + seasons_from(1956, 24)
  running = List.filled_by(40, at => "{dates[at]}, {at / 8 + 1}, {at + 1}")
  for lines in [in_volumes(dates, 8), running] {
    expect report_on(lines) == Report { count: "40 of 40", copies: 40, pauses: 1 }
  }
}

test "two volumes are enough to show a lost first year, or a lost end" {
  lines = quarterly()
  for earlier in [lines[..8], lines[4..8]] {
    expect report_on(earlier + lines[12..16]).numbers_wanted() == numbers(2, 1, 4)
  }

  expect report_on(lines[..6] + lines[8..16]).numbers_wanted() == numbers(1, 7, 8)
  expect report_on(lines[..8] + lines[16..19]).numbers_wanted() == numbers(2, 1, 8)
}

test "two lone Augusts with a volume between them aren't taken for a quarterly's long volumes" {
  expect report_on(["August 1950, 1, 8", "August 1952, 3, 8"]).wanted.is_empty()
}

type Years = Int where 1 <= it <= 3
type Pause = Int where 0 <= it <= 7

// A loss begins at any issue, and takes up to two volumes' worth.
type Loss { from: u16, issues: u16 }
type Losses = List<Loss> where it.size <= 3

// Six volumes, of which the first and the last two are whole. The last comes after `paused_years`.
type Paper { rhythm: Rhythm, years_to_a_volume: Years, runs_on: Bool, paused_years: Pause }

fn Paper.length(self) -> Int { @years_to_a_volume * @rhythm.per_year }

fn Paper.issue(self, at: Int) -> Issue {
  periods = at + (if at >= 5 * @length() { @paused_years * @rhythm.per_year } else { 0 })
  day = day_after(day_of(1920, 1, 10), periods, @rhythm)
  number = Number.single(at / @length() + 1, 1 + if @runs_on { at } else { at % @length() })
  Issue { date: CoverDate.on(day), number }
}

fn Paper.is_lost(self, at: Int, losses: [Loss]) -> Bool {
  at < 4 * @length() and losses.any(loss => {
    from = @length() + Int(loss.from) % (3 * @length())
    from <= at <= from + Int(loss.issues) % (2 * @length())
  })
}

fn check_losses(paper: Paper, losses: [Loss]) {
  places = List.filled_by(6 * paper.length(), at => at)
  lost = places.filter(at => paper.is_lost(at, losses))
  run = survey(places.filter(at => not lost.has(at)).map(at => paper.issue(at)))
  expect run.spines.all(it => it.standing == :in_sequence)
  expect not run.gaps.any(gap => gap.is_mistake())

  // Three volumes in a row that stop short could pass for a yearly pause.
  if not paper.runs_on and [2, 3, 4].all(volume => lost.has(volume * paper.length() - 1)) { return }

  expect run.ghosts().map(it => (it.issue.date.month(), it.issue.number.first))
    == lost.map(at => (paper.issue(at).date.month(), paper.issue(at).number.first))
  expect run.gaps.count(gap => gap.is_pause()) == min(paper.paused_years, 1)
}

test "just the lost issues are wanted, however long a volume lasts" (paper: Paper, losses: Losses) {
  check_losses(paper, losses)
}

test "so they are where a whole volume's worth is lost, and the numbers seem to follow each other" {
  rhythm = Rhythm.all[each(0..5)]
  paper = Paper { rhythm, years_to_a_volume: each(2, 3), runs_on: false, paused_years: 0 }
  from = each(1, rhythm.per_year, rhythm.per_year + 2, paper.length() - 1)
  check_losses(paper, [Loss { from: u16(from), issues: u16(paper.length() - 1) }])
}

test "two long volumes with one copy each don't change the rhythm" {
  paper = Paper { rhythm: :bimonthly, years_to_a_volume: 3, runs_on: false, paused_years: 0 }
  check_losses(paper, [Loss { from: 19, issues: 33 }])
}
