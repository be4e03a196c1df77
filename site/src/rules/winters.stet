// Settles which end of its year a cover such as "Winter 1961" is at.
import ./dates { CoverDate, month_index, nearby_years, season_start }
import ./issues { Issue, distinct }

// Returns the date of each of the issues that may be either winter.
pub fn settle_winters(issues: [Issue]) -> Map<Issue, CoverDate> {
  winters = issues.filter(it => it.date.precision == :either_winter)
  known = winters
    .sorted_by(it => (it.number.first, it.date.first))
    .chunks_by(it => it.number.first)
    .flat_map(alike => known_ends(alike, issues))
  by_copies = Map.of(winters, winter => (winter, opens_by_other_copy(winter, issues)))
  Map.of(winters, winter => (winter, settled_date(winter, known, by_copies)))
}

// A winter that isn't among the `known` goes by another copy of it, or else by the nearest that's
// known. With none, No. 1 opens a year.
fn settled_date(winter: Issue, known: [(Issue, Bool)], by_copies: Map<Issue, Bool?>) -> CoverDate {
  // One of two copies may not give the year that's on the cover, so those come last.
  nearest =
    known.min_by(((it, opens)) => (by_copies[it] is not none, it.months_from(winter), opens))
  opens_year = known.first_where(it => it.0 == winter).map(it => it.1)
    else by_copies[winter]
    else nearest.map(it => it.1)
    else (winter.number.first == 1)
  month = month_index(year_of(winter), if opens_year { 1 } else { 12 })
  CoverDate.over(month, month, :season) else panic("the year came from a date")
}

// Whether it opens its year, if a copy with its volume and numbers can only be at one end of that.
fn opens_by_other_copy(winter: Issue, issues: [Issue]) -> Bool? {
  if not has_volume(winter) { return none }
  december = winter.date.month()
  ends = issues.filter(it => it.number == winter.number).flat_map(it => {
    own = season_start(it.date.month())
    if it.date.precision == :either_winter { [own - 12, own].list() } else { [own].list() }
  })

  lead = ends.count(it => it == december - 12) - ends.count(it => it == december)
  if lead == 0 { none } else { lead > 0 }
}

fn has_volume(issue: Issue) -> Bool { issue.number.volume is not none }

fn year_of(issue: Issue) -> Int { issue.date.first.year }

// The winters have one number, and are in order. Returns whether each opens its year, for those
// that the covers decide.
fn known_ends(winters: [Issue], issues: [Issue]) -> List<(Issue, Bool)> {
  if not fit_both_ends(winters, issues) { return by_own_year(winters, issues) }

  by_volume = by_own_year(winters.filter(has_volume), issues.filter(has_volume))
  if not by_volume.is_empty() { return by_volume }
  lead = lead_together(winters, issues)
  if lead == 0 { [] } else { winters.map(winter => (winter, lead > 0)) }
}

// A winter opens its year if it's numbered before most of that year's other issues, one of which
// may have the wrong year.
fn by_own_year(winters: [Issue], issues: [Issue]) -> List<(Issue, Bool)> {
  winters.filter_map(winter => {
    lead = votes_on(winter, issues).sum()
    if lead == 0 { none } else { some((winter, lead > 0)) }
  })
}

// 1 for each other issue of its year that it's numbered before, and -1 for each of the rest. A
// February with its number is a copy of it.
fn votes_on(winter: Issue, issues: [Issue]) -> List<Int> {
  others = issues.filter(
    it => year_of(it) == year_of(winter)
      and 2 <= it.date.first.month <= 11
      and winter.volumes_until(it).abs() <= 1
      and not (it.date.first.month == 2 and it.number.meets(winter.number))
  )
  distinct(others).map(other => if winter.is_numbered_before(other) { 1 } else { -1 })
}

// Without volumes, a number that comes round each year is in order at both ends of it.
fn fit_both_ends(winters: [Issue], issues: [Issue]) -> Bool {
  years = winters.map(year_of)
  if not years.any(year => years.any(it => 0 < it - year <= nearby_years)) { return false }

  around = issues.filter(it => years[0] - 1 <= year_of(it) <= years[years.size - 1] + 1)
  if around.all(has_volume) { return false }
  numbers = around
    .filter(it => not it.date.is_winter())
    .sorted_by(it => (it.date.first, it.number.first))
    .map(it => it.number.first)
  numbers != numbers.sorted()
}

// It's positive if the winters all open their years, and negative if they close them. The two
// readings differ in whether there's one before the first year's issues or after the last year's,
// and the better is the one that's nearer to another issue.
fn lead_together(winters: [Issue], issues: [Issue]) -> Int {
  others = issues.filter(it => not it.date.is_winter())
  (opening, closing) = (winters[0].date.month() - 12, winters[winters.size - 1].date.month())
  by_distance = seasons_from_nearest(closing, others) - seasons_from_nearest(opening, others)

  // A winter that gives both of its years may be a second copy, so it only breaks a tie.
  taken = issues.filter(it => it.date.precision == :season).map(it => season_start(it.date.month()))
  by_dates = if by_distance != 0 or taken.has(opening) == taken.has(closing) {
    by_distance
  } else if taken.has(closing) {
    1
  } else {
    -1
  }

  // Numbers that are in order within the year are believed over anything less than a year's
  // difference, since an ordinary paper's losses could account for that. Others only break a tie.
  votes = winters.flat_map(winter => votes_on(winter, issues))
  by_numbers = votes.sum()
  least_seasons = if 2 * by_numbers.abs() > votes.size { 4 } else { 1 }
  if by_dates.abs() >= least_seasons { by_dates } else { by_numbers }
}

// How far the winter that begins in this month is from the nearest of the other issues. If they
// have its December and its January, it's as unlikely as if it were years away.
fn seasons_from_nearest(december: Int, others: [Issue]) -> Int {
  months = others.map(it => it.date.month())
  if months.has(december) and months.has(december + 1) { return 4 * nearby_years }
  nearest = months.map(month => (season_start(month) - december).abs() / 3).min()
  max(nearest else panic("they were seen to begin again"), 1)
}
