// Works out how often the paper was coming out at each point in its life.
import ./dates { CoverDate, nearby_years, season_start }
import ./issues { Issue }

// `months` is 0 for a rhythm that's counted in days. Some years have room for one more weekly or
// fortnightly issue than `per_year`, which is what `slack` allows for.
pub table Rhythm | title: Str         | days: Int | months: Int | per_year: Int | slack: Int {
  weekly         | "Weekly"           | 7         | 0           | 52            | 1
  fortnightly    | "Fortnightly"      | 14        | 0           | 26            | 1
  monthly        | "Monthly"          | 30        | 1           | 12            | 0
  bimonthly      | "Every two months" | 61        | 2           | 6             | 0
  quarterly      | "Quarterly"        | 91        | 3           | 4             | 0
}

// The most issues that a year can have.
pub fn Rhythm.most_per_year(self) -> Int { @per_year + @slack }

table rhythm_at(days_per_number: Int) -> Rhythm? {
  0..=10   => :weekly
  11..=20  => :fortnightly
  21..=45  => :monthly
  46..=75  => :bimonthly
  76..=135 => :quarterly
  else     => none
}

// A change of rhythm costs more than one odd pair of issues, so that a pause or a misprint is never
// taken for one. In the middle of a run, where it has to change back too, it takes about four.
const odd_pair_cost = 4
const change_cost = 7

// Season covers that stand side by side have their rhythm settled for them, so any other costs more
// than changing to that one and back.
const out_of_season_cost = 2 * change_cost + 1

// Returns each issue's rhythm, or none if the covers don't show one. The issues are in order.
pub fn infer_rhythms(issues: [Issue]) -> List<Rhythm>? {
  at_first = try rhythms_by_pace(issues, [])
  joined = joined_by_losses(issues, at_first)
  if joined.is_empty() { at_first } else { rhythms_by_pace(issues, joined) }
}

// The places of a monthly's season covers that stand beside another only because the issues between
// are lost. Each has the season and the number of one nearby that stands among a monthly's issues.
fn joined_by_losses(issues: [Issue], rhythms: [Rhythm]) -> List<Int> {
  places = List.filled_by(issues.size, at => at)
  models = places
    .filter(at => is_lone_season(issues, at) and rhythms[at] == :monthly)
    .map(at => issues[at])
  places
    .chunks_by(at => is_among_seasons(issues, at))
    .filter(row => is_among_seasons(issues, row[0]))
    .flat_map(row => {
      are_alike = row.map(at => models.any(model => recurs_as(model, issues[at])))
      spell_from = are_alike.find(false) else return row.list()
      spell_to = are_alike.find_last_where(it => not it) else spell_from

      // The rest of the row is a quarterly spell, which could have any low number beside it too.
      (row[..spell_from].list() + row[spell_to + 1..].list()).filter(
        at => issues[at].number.first > Rhythm.quarterly.per_year
      )
    })
}

fn recurs_as(model: Issue, cover: Issue) -> Bool {
  months = season_start(model.date.month()) - season_start(cover.date.month())
  months % 12 == 0
    and months.abs() <= 12 * nearby_years
    and model.number.first == cover.number.first
}

// Season covers that stand side by side are a quarterly's, but for the `joined`.
fn rhythms_by_pace(issues: [Issue], joined: [Int]) -> List<Rhythm>? {
  if issues.is_empty() { return none }
  places = List.filled_by(issues.size, at => at).filter(at => not is_passed_over(issues, at))
  has_long_volumes = most_volumes_outlast_a_year(issues)
  pairs = List.filled_by(places.size - 1, at => {
    pair = Pair(issues, places[at], places[at + 1])
    if joined.has(places[at]) or joined.has(places[at + 1]) {
      Pair { ..pair, paces: [:monthly] }
    } else if has_long_volumes and pair.turns_volume {
      // The pace between volumes is measured as if each were a year.
      Pair { ..pair, paces: [] }
    } else {
      pair
    }
  })

  is_shown = pairs.any(pair => not pair.paces.is_empty()) or issues.all(it => it.date.is_season())
  if not is_shown { return none }

  settled: List<Rhythm?> = places.map(at => {
    if joined.has(at) { return some(Rhythm.monthly) }
    if is_among_seasons(issues, at) { some(Rhythm.quarterly) } else { none }
  })

  var rhythms = List.filled(issues.size, Rhythm.quarterly)
  for at, rhythm in cheapest_rhythms(settled, pairs) { rhythms[places[at]] = rhythm }
  for at in 0..issues.size {
    if not is_lone_season(issues, at) { continue }
    is_monthly = places_beside(issues, at).all(it => rhythms[it] == :monthly)
    rhythms[at] = if is_monthly { :monthly } else { :quarterly }
  }

  rhythms
}

// One such volume may only have had a pause in it.
fn most_volumes_outlast_a_year(issues: [Issue]) -> Bool {
  volumes = issues
    .chunks_by(it => it.number.volume)
    .filter(own => own.size > 1 and own[0].number.volume is not none)
  long = volumes.count(own => own[0].date.days_until(own[own.size - 1].date) > 366)
  long > 1 and 2 * long > volumes.size
}

fn places_beside(issues: [Issue], at: Int) -> List<Int> {
  [at - 1, at + 1].filter(it => 0 <= it < issues.size)
}

// Whether this is a season cover whose neighbors are dated by the month or the day.
fn is_lone_season(issues: [Issue], at: Int) -> Bool {
  issues[at].date.is_season()
    and issues.size > 1
    and not places_beside(issues, at).any(it => issues[it].date.is_season())
}

// Whether this is a season cover that has another beside it, or nothing at all.
fn is_among_seasons(issues: [Issue], at: Int) -> Bool {
  issues[at].date.is_season() and not is_lone_season(issues, at)
}

// The pace is measured across a lone season cover, if its neighbors show one.
fn is_passed_over(issues: [Issue], at: Int) -> Bool {
  is_lone_season(issues, at)
    and 0 < at < issues.size - 1
    and not Pair(issues, at - 1, at + 1).paces.is_empty()
}

// What two issues in a row say about the rhythm.
type Pair { paces: List<Rhythm>, turns_volume: Bool, is_consecutive: Bool, has_season: Bool }

fn Pair.new(issues: [Issue], from: Int, to: Int) -> Pair {
  (before, after) = (issues[from], issues[to])
  days = before.date.on_schedule().days_until(after.date.on_schedule())
  var paces =
    paces_between(before, after, days).filter(it => covers_can_show(before.date, after.date, it))

  // Within one month, a cover that leaves out its day doesn't tell a week from a fortnight.
  if before.months_from(after) == 0
      and [before.date.precision, after.date.precision].has(:month)
      and 0 < after.number.first - before.number.first <= 2 {
    paces = [:weekly, :fortnightly]
  }

  // A monthly's season cover may come up to two months into its season, or last two months longer
  // than its numbers would. Where those begin again, the year's other season counts the other way.
  extra_months: List<Int> = if is_lone_season(issues, to) {
    [0, -1, -2]
  } else if is_lone_season(issues, to - 1) {
    if after.number.first > before.number.first { [0, 1, 2] } else { [0, 1, 2, -1, -2] }
  } else {
    []
  }

  months = after.date.on_schedule().month() - before.date.on_schedule().month()
  possible = extra_months.flat_map(it => paces_between(before, after, (months - it) * 365 / 12))
  if possible.has(:monthly) { paces = paces.filter(it => it != :bimonthly) + [:monthly] }

  // A quarterly's may come late in its season too.
  if possible.has(:quarterly) and after.date.is_season() { paces.push(:quarterly) }

  Pair {
    paces,
    turns_volume: before.volumes_until(after) != 0,
    is_consecutive: before.number.is_followed_by(after.number),
    has_season: before.date.is_season() or after.date.is_season(),
  }
}

// The pace is measured per number and not per copy, so lost issues don't slow it down. Between
// volumes there can be two, since the numbers may run on or may begin again each year.
fn paces_between(before: Issue, after: Issue, days: Int) -> List<Rhythm> {
  numbers = after.number.first - before.number.first
  if numbers == 0 { return [] }
  within_year = (days - 365 * before.volumes_until(after)) / numbers
  running_on = if numbers > 0 { rhythm_at(days / numbers) } else { none }
  restarting = if within_year >= 5 { rhythm_at(within_year) } else { none }
  [running_on, restarting].filter_map(pace => pace)
}

// Between "May" and "June", a jump of four numbers is a mistake, and not the sign of a weekly.
fn covers_can_show(before: CoverDate, after: CoverDate, rhythm: Rhythm) -> Bool {
  precisions = [before.precision, after.precision]
  least_months = if precisions.has(:season) { 3 } else if precisions.has(:month) { 1 } else { 0 }
  rhythm.months >= least_months or before.month() == after.month()
}

// Editors tend to change rhythm with a new volume or after a pause, so that's a little cheaper.
fn Pair.cost(self, from: Rhythm, to: Rhythm) -> Int {
  if from != to {
    // Season covers mustn't make quarterlies of the issues around them.
    if @has_season and @paces.is_empty() { return 1 }
    return change_cost - (if @turns_volume or @paces.is_empty() { 1 } else { 0 })
  }

  if @paces.is_empty() or @paces.has(to) { return 0 }

  // A pause can explain why the next number came late, but not why it came early.
  if @is_consecutive and @paces[0].days < to.days { odd_pair_cost + 1 } else { odd_pair_cost }
}

fn cover_cost(settled: Rhythm?, rhythm: Rhythm) -> Int {
  if settled is some(own) and rhythm != own { out_of_season_cost } else { 0 }
}

// This is the Viterbi algorithm. It keeps the cheapest way to reach each rhythm at each issue, and
// then follows the cheapest of all back from the last.
fn cheapest_rhythms(settled: [Rhythm?], pairs: [Pair]) -> List<Rhythm> {
  var costs = Rhythm.all.map(first => cover_cost(settled[0], first))
  var trail = List<List<Rhythm>>()
  for at, pair in pairs {
    sources = Rhythm.all.map(to => cheapest(from => costs[Int(from)] + pair.cost(from, to)))
    costs = Rhythm.all.map(
      to => costs[Int(sources[Int(to)])]
        + pair.cost(sources[Int(to)], to)
        + cover_cost(settled[at + 1], to)
    )
    trail.push(sources)
  }

  var rhythm = cheapest(last => costs[Int(last)])
  var rhythms: List<Rhythm> = [rhythm]
  for sources in reverse trail {
    rhythm = sources[Int(rhythm)]
    rhythms.push(rhythm)
  }

  rhythms.reversed()
}

// A tie goes to the more common rhythm.
fn cheapest(cost: fn(Rhythm) -> Int) -> Rhythm {
  [Rhythm.monthly, :weekly, :quarterly, :bimonthly, :fortnightly].min_by(it => cost(it))
    else panic("there are five")
}
