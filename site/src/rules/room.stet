// What the dates alone say about the space between two issues.
import time
import ./dates { CoverDate }
import ./issues { Issue }
import ./rhythm { Rhythm }

// How many issues were due between two dates. It's a range because covers can be vague: a weekly
// may give only its month, and a double issue only one of its dates. `in_season` is how many of the
// most are months that a monthly's season cover would have to leave free.
pub data Room { least: Int, most: Int, in_season: Int = 0 } where 0 <= least <= most

pub fn Room.out_of_season(self) -> Int { @most - @in_season }

pub fn Room.between(before: Issue, after: Issue, rhythm: Rhythm) -> Room {
  (from, to) = (before.date.on_schedule(), after.date.on_schedule())
  (one_count, other_count) = if rhythm.months == 0 {
    by_days(from, to, rhythm)
  } else {
    by_months(from, to, rhythm)
  }

  doubled = undated_numbers(before, rhythm) + undated_numbers(after, rhythm)
  Room {
    least: max(min(one_count, other_count) - doubled, 0),
    most: max(max(one_count, other_count), 0),
  }
}

// Where the rhythm changes, either one may have held in between.
pub fn Room.widened(self, other: Room) -> Room {
  most = max(@most, other.most)
  in_season = most - max(@out_of_season(), other.out_of_season())
  Room { least: min(@least, other.least), most, in_season }
}

fn by_days(from: CoverDate, to: CoverDate, rhythm: Rhythm) -> (Int, Int) {
  nearest = time.days_between(from.last, to.first)
  farthest = time.days_between(from.first, to.last)
  (rounded(nearest, rhythm.days) - 1, rounded(farthest, rhythm.days) - 1)
}

// A monthly that slips from 31 January to 1 March has skipped a month by the calendar, but not by
// the days. So exact dates are counted both ways.
fn by_months(from: CoverDate, to: CoverDate, rhythm: Rhythm) -> (Int, Int) {
  by_calendar = rounded(to.month() - from.month(), rhythm.months) - periods_covered(from, rhythm)
  if from.precision != :day or to.precision != :day { return (by_calendar, by_calendar) }
  (by_calendar, rounded(from.days_until(to) * rhythm.per_year, 365) - 1)
}

pub fn periods_covered(date: CoverDate, rhythm: Rhythm) -> Int {
  if rhythm.months == 0 {
    1
  } else {
    (date.last_month() - date.month() + 1).ceil_div(rhythm.months)
  }
}

// How many of a double issue's numbers have no month or week of their own on its cover.
pub fn undated_numbers(issue: Issue, rhythm: Rhythm) -> Int {
  max(issue.number.width() - periods_covered(issue.date.on_schedule(), rhythm), 0)
}

pub fn rounded(amount: Int, unit: Int) -> Int { (2 * amount + unit).floor_div(2 * unit) }
