// Works out how often the paper was coming out at each point in its life.
import ./dates { CoverDate }
import ./issues { Issue }

// `months` is 0 for a rhythm that's counted in days. Some years have room for one more weekly or
// fortnightly issue than `per_year`, which is what `slack` allows for.
pub table Rhythm | title: Str         | days: Int | months: Int | per_year: Int | slack: Int {
  weekly         | "Weekly"           | 7         | 0           | 52            | 1
  fortnightly    | "Fortnightly"      | 14        | 0           | 26            | 1
  monthly        | "Monthly"          | 30        | 1           | 12            | 0
  bimonthly      | "Every two months" | 61        | 2           | 6             | 0
  quarterly      | "Quarterly"        | 91        | 3           | 4             | 0
}

table rhythm_at(days_per_number: Int) -> Rhythm? {
  0..=10   => :weekly
  11..=20  => :fortnightly
  21..=45  => :monthly
  46..=75  => :bimonthly
  76..=135 => :quarterly
  else     => none
}

// A change of rhythm costs more than one odd pair of issues, so that a pause or a misprint is never
// taken for one. In the middle of a run, where it has to change back too, it takes about four.
const odd_pair_cost = 4
const change_cost = 7

// A cover that names a season is a quarterly's, so any other rhythm costs more than changing to
// quarterly and back.
const out_of_season_cost = 2 * change_cost + 1

// Returns each issue's rhythm, or none if the covers don't show one. The issues are in order of
// date.
pub fn infer_rhythms(issues: [Issue]) -> List<Rhythm>? {
  if issues.is_empty() { return none }
  pairs = List.filled_by(issues.size - 1, at => Pair(issues[at], issues[at + 1]))
  is_shown = pairs.any(pair => not pair.paces.is_empty()) or issues.all(it => it.date.is_season())
  if is_shown { cheapest_rhythms(issues, pairs) } else { none }
}

// What two neighboring issues say about the rhythm.
type Pair { paces: List<Rhythm>, turns_volume: Bool, is_consecutive: Bool, has_season: Bool }

fn Pair.new(before: Issue, after: Issue) -> Pair {
  Pair {
    paces: paces_between(before, after).filter(it => covers_can_show(before.date, after.date, it)),
    turns_volume: before.volumes_until(after) != 0,
    is_consecutive: before.number.is_followed_by(after.number),
    has_season: before.date.is_season() or after.date.is_season(),
  }
}

// The pace is measured per number and not per copy, so lost issues don't slow it down. Between
// volumes there can be two, since the numbers may run on or may begin again each year.
fn paces_between(before: Issue, after: Issue) -> List<Rhythm> {
  numbers = after.number.first - before.number.first
  if numbers == 0 { return [] }
  days = before.date.on_schedule().days_until(after.date.on_schedule())
  within_year = (days - 365 * before.volumes_until(after)) / numbers
  running_on = if numbers > 0 { rhythm_at(days / numbers) } else { none }
  restarting = if within_year >= 5 { rhythm_at(within_year) } else { none }
  [running_on, restarting].filter_map(pace => pace)
}

// Between "May" and "June", a jump of four numbers is a mistake, and not the sign of a weekly.
fn covers_can_show(before: CoverDate, after: CoverDate, rhythm: Rhythm) -> Bool {
  precisions = [before.precision, after.precision]
  least_months = if precisions.has(:season) { 3 } else if precisions.has(:month) { 1 } else { 0 }
  rhythm.months >= least_months or before.month() == after.month()
}

// Editors tend to change rhythm with a new volume or after a pause, so that's a little cheaper.
fn Pair.cost(self, from: Rhythm, to: Rhythm) -> Int {
  if from != to {
    // A monthly's summer issue mustn't make quarterlies of the issues around it.
    if @has_season and @paces.is_empty() { return 1 }
    return change_cost - (if @turns_volume or @paces.is_empty() { 1 } else { 0 })
  }

  if @paces.is_empty() or @paces.has(to) { return 0 }

  // A pause can explain why the next number came late, but not why it came early.
  if @is_consecutive and @paces[0].days < to.days { odd_pair_cost + 1 } else { odd_pair_cost }
}

fn cover_cost(issue: Issue, rhythm: Rhythm) -> Int {
  if issue.date.is_season() and rhythm != :quarterly { out_of_season_cost } else { 0 }
}

// This is the Viterbi algorithm. It keeps the cheapest way to reach each rhythm at each issue, and
// then follows the cheapest of all back from the last.
fn cheapest_rhythms(issues: [Issue], pairs: [Pair]) -> List<Rhythm> {
  var costs = Rhythm.all.map(first => cover_cost(issues[0], first)), trail = List<List<Rhythm>>()
  for at, pair in pairs {
    sources = Rhythm.all.map(to => cheapest(from => costs[Int(from)] + pair.cost(from, to)))
    costs = Rhythm.all.map(
      to => costs[Int(sources[Int(to)])]
        + pair.cost(sources[Int(to)], to)
        + cover_cost(issues[at + 1], to)
    )
    trail.push(sources)
  }

  var rhythm = cheapest(last => costs[Int(last)])
  var rhythms: List<Rhythm> = [rhythm]
  for sources in reverse trail {
    rhythm = sources[Int(rhythm)]
    rhythms.push(rhythm)
  }

  rhythms.reversed()
}

// A tie goes to the more common rhythm.
fn cheapest(cost: fn(Rhythm) -> Int) -> Rhythm {
  [Rhythm.monthly, :weekly, :quarterly, :bimonthly, :fortnightly].min_by(it => cost(it))
    else panic("there are five")
}
