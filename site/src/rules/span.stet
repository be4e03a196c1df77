// A stretch of the shelf, how complete it is, and what's wanted for it.
import json { Json }
import ./books { Book }
import ./census { Census }
import ./counting { is_spare }
import ./dates { CoverDate, month_index, month_name }
import ./gaps { Gap, Ghost }
import ./issues { Issue }
import ./marks { Mark }
import ./run { Run }

// From one month's index through another's.
pub data Span { from: Int, to: Int } where from <= to
pub Span is Json

// The years may come in either order, as they do in a drag.
pub fn Span.of_years(one: Int, other: Int) -> Span {
  Span { from: month_index(min(one, other), 1), to: month_index(max(one, other), 12) }
}

pub fn Span.first_year(self) -> Int { @from / 12 }

pub fn Span.last_year(self) -> Int { @to / 12 }

// Moving one end past the other takes that along.
pub fn Span.starting(self, month: Int) -> Span { Span { from: month, to: max(@to, month) } }

pub fn Span.ending(self, month: Int) -> Span { Span { from: min(@from, month), to: month } }

pub fn Span.within(self, outer: Span) -> Span? {
  (from, to) = (max(@from, outer.from), min(@to, outer.to))
  if from <= to { Span { from, to } } else { none }
}

pub fn Span.has_month(self, month: Int) -> Bool { @from <= month <= @to }

// An issue belongs to the first month on its cover.
pub fn Span.has(self, date: CoverDate) -> Bool {
  claim result == (@from <= 12 * Int(date.first.year) + date.first.month - 1 <= @to)

  @has_month(date.month())
}

pub fn Span.describe(self) -> Text {
  is_whole_years = @from % 12 == 0 and @to % 12 == 11
  first = if is_whole_years { "{@first_year()}" } else { "{month_name(@from)} {@first_year()}" }
  last = if is_whole_years { "{@last_year()}" } else { "{month_name(@to)} {@last_year()}" }
  if first == last { first } else { "{first}–{last}" }
}

// The years of the whole run, or none if the shelf is empty. They go by the dates, and not by where
// things are drawn, since a winter may stand in the next year and a duplicate with another copy.
pub fn whole_run(census: Census) -> Span? {
  // It takes in every copy and every issue that could be wanted.
  claim every holding in census.holdings { result is some(run) and run.has(holding.issue.date) }
  claim every spine in census.own.spines { result is some(run) and run.has(spine.printed.date) }
  claim every book in census.known { result is some(run) and run.has(book.spine.printed.date) }
  claim every gap in census.whole.gaps {
    every ghost in gap.ghosts { result is some(run) and run.has(ghost.issue.date) }
  }

  issues = census.holdings.map(it => it.issue)
    + census.known.map(it => it.spine.printed)
    + census.whole.ghosts().map(it => it.issue)
  years = issues.map(it => Int(it.date.first.year))
  Span.of_years(try years.min(), try years.max())
}

fn ghosts_in(run: Run, span: Span) -> List<Ghost> {
  // Every ghost in the span is listed, and just once.
  claim every gap in run.gaps {
    every ghost in gap.ghosts { result.has(ghost) == span.has(ghost.issue.date) }
  }

  claim result.size == run.gaps.sum(gap => gap.ghosts.count(ghost => span.has(ghost.issue.date)))

  // Whatever is listed comes from a gap in both the dates and the printed numbers.
  claim every ghost in result {
    any gap in run.gaps {
      gap.ghosts.has(ghost)
        and gap.room.most > 0
        and not gap.is_pause()
        and not gap.before.printed.number.is_followed_by(gap.after.printed.number)
    }
  }

  run.ghosts().filter(ghost => span.has(ghost.issue.date))
}

// A line of the wanted list.
pub type Want = ghost(Ghost) | known(Book)

pub fn Want.issue(self) -> Issue {
  match self {
    :ghost(ghost) => ghost.issue
    :known(book) => book.spine.counted()
  }
}

// How many issues are missing with it.
pub fn Want.count(self) -> Int {
  if self is :known(book) { book.count() } else { 1 }
}

pub fn wanted(census: Census, marks: [Mark], span: Span) -> List<Want> {
  // A mark takes just the ghosts that it covers off the list, and never a known issue.
  claim every gap in census.whole.gaps {
    every ghost in gap.ghosts {
      result.has(:ghost(ghost))
        == (span.has(ghost.issue.date) and not marks.any(mark => mark.covers(ghost)))
    }
  }

  claim every book in census.known {
    result.has(:known(book)) == span.has(book.spine.printed.date)
  }

  // Each is listed just once, and nothing else is.
  claim result.size
    == ghosts_in(census.whole, span).count(ghost => not marks.any(mark => mark.covers(ghost)))
      + census.known.count(book => span.has(book.spine.printed.date))

  ghosts = ghosts_in(census.whole, span)
    .filter(ghost => not marks.any(mark => mark.covers(ghost)))
    .map(it => Want.ghost(it))
  known = census.known.filter(it => span.has(it.spine.printed.date)).map(it => Want.known(it))
  if known.is_empty() { return ghosts }
  (ghosts + known).sorted_by(want => {
    issue = want.issue()
    (issue.date.first, issue.number.volume else 0, issue.number.first)
  })
}

// These count issue numbers, so a double issue counts twice.
pub data Tally { held: Size, missing: Size }

pub fn Tally.new(census: Census, marks: [Mark], span: Span) -> Tally {
  spec run = census.own

  // Each spine counts once for each of its numbers that isn't counted with another.
  spec places = range_list(0, run.spines.size)
  claim result.held == places.sum(at => {
    printed = run.spines[at].printed
    if span.has(printed.date) {
      printed.number.last - printed.number.first + 1 - run.repeats[at].size
    } else {
      0
    }
  })

  // A copy that's out of order never raises the count when its issue is already counted.
  claim result.held <= places.sum(at => {
    spine = run.spines[at]
    if span.has(spine.printed.date) and not is_spare(spine, run.spines) {
      spine.printed.number.width()
    } else {
      0
    }
  })

  // Neither a mark nor a known issue has any part in what the whole run holds.
  claim if run.spines.all(spine => span.has(spine.printed.date)) { result.held == run.held() }

  claim result.missing == wanted(census, marks, span).sum(want => want.count())

  var held = 0
  for at, spine in census.own.spines {
    if span.has(spine.printed.date) {
      held += spine.printed.number.width() - census.own.repeats[at].size
    }
  }

  Tally { held, missing: wanted(census, marks, span).sum(want => want.count()) }
}

pub fn Tally.expected(self) -> Int { Int(@held) + @missing }

// It's rounded down, so that a span is never called complete while an issue is missing.
pub fn Tally.percent(self) -> Int? {
  claim (result is none) == (@held + @missing == 0)
  claim if result is some(percent) { 0 <= percent <= 100 and (percent == 100) == (@missing == 0) }
  claim if result is some(percent) {
    percent * (@held + @missing) <= 100 * @held < (percent + 1) * (@held + @missing)
  }

  if @expected() == 0 { none } else { Int(@held) * 100 / @expected() }
}
