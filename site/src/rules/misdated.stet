// Finds the copies that have the wrong year. Such a copy is alone out of order where it stands, and
// its numbers are missing at that time of another year.
import ./gaps { Gap, Ghost }
import ./issues { Issue, are_numbered_in_order }
import ./numbers { Number }
import ./rhythm { Rhythm }
import ./span { Span }
import ./spines { Spine, could_lead_to }
import ./volumes { Habit }

// The spine at this place seems to be the issue that the ghost stands for.
type Match { at: Size, ghost: Ghost }

// Returns the place of each spine that has the wrong year, with the months of its real gap.
pub fn find_misdated(spines: [Spine]) -> Map<Size, Span> {
  claim if are_numbered_in_order(spines.map(spine => spine.printed)) { result.size == 0 }

  runs_on = numbers_run_on(spines)
  var trusted = List<Spine>(), doubted = List<Size>()
  for at, spine in spines {
    invariant if are_numbered_in_order(spines.map(it => it.printed)) { doubted.is_empty() }

    if is_alone_out_of_order(spines, at, runs_on) { doubted.push(at) } else { trusted.push(spine) }
  }

  if doubted.is_empty() { return Map() }

  // Another doubted copy may stand in a hole, or may be a good one at its edge.
  openings = openings_among(trusted) + openings_among(spines)
  var matches = List<Match>(), staying = List<Size>()
  for at in doubted {
    issue = spines[at].printed
    if is_named_by_numbers(issue, spines, runs_on) and ghost_of(issue, openings) is some(ghost) {
      matches.push(Match { at, ghost })
    } else {
      staying.push(at)
    }
  }

  // A doubted copy that stays where it is fills that hole, as a misprint, so no other moves there.
  while staying.pop() is some(at) {
    taken = spines[at].printed.date
    staying.append(matches.filter(it => it.ghost.issue.date.overlaps(taken)).map(it => it.at))
    matches.retain(it => not it.ghost.issue.date.overlaps(taken))
  }

  Map.of(matches, it => (it.at, months_of_gap(it.ghost)))
}

// The places of the spines that are alone out of order, and whose numbers are in order at that time
// of another year.
pub fn find_second_copies(spines: [Spine]) -> List<Size> {
  claim if are_numbered_in_order(spines.map(spine => spine.printed)) { result.is_empty() }

  runs_on = numbers_run_on(spines)
  places = List.filled_by(spines.size, at => Size(at))
  places.filter(at => {
    if not is_alone_out_of_order(spines, at, runs_on) { return false }
    issue = spines[at].printed
    twins = places.filter(other => other != at and spines[other].printed.number.fills(issue.number))
    (issue.number.volume is not none or (runs_on and twins.size == 1))
      and twins.any(
        twin => are_years_apart(issue, spines[twin].printed, spines[twin].rhythm)
          and not is_alone_out_of_order(spines, twin, runs_on)
      )
  })
}

// A season cover may stand after an issue of a later month, so a ghost beside it isn't always dated
// between its neighbors' first months.
fn months_of_gap(ghost: Ghost) -> Span {
  claim result.from <= ghost.issue.date.month() <= result.to

  month = ghost.issue.date.month()
  Span { from: min(ghost.window.0.month(), month), to: max(ghost.window.1.month(), month) }
}

// Whether two copies in a row have no volume, and numbers too high to have begun again that year.
fn numbers_run_on(spines: [Spine]) -> Bool {
  are_high = spines.map(it => {
    number = it.printed.number
    number.volume is none and number.first > it.rhythm.most_per_year()
  })

  for at in 1..spines.size {
    if are_high[at - 1] and are_high[at] { return true }
  }

  false
}

// A copy that's in order with one neighbor may belong to a new series. So it's only doubted if
// leaving it out puts both in order, and then not if that neighbor could be of its own volume.
fn is_alone_out_of_order(spines: [Spine], at: Int, runs_on: Bool) -> Bool {
  claim if are_numbered_in_order(spines.map(it => it.printed)) { not result }

  spine = spines[at]
  match (spines.get(at - 1), spines.get(at + 1)) {
    (some(before), some(after)) => match (
      precedes(before, spine, runs_on),
      precedes(spine, after, runs_on),
    ) {
      (true, true) => false
      (false, false) => true
      else => precedes(before, after, runs_on)
        and not could_lead_to(before, spine)
        and not could_lead_to(spine, after)
    }
    (some(before), none) => not precedes(before, spine, runs_on)
    (none, some(after)) => not precedes(spine, after, runs_on)
    (none, none) => false
  }
}

// Where the numbers run on, years needn't stand in for volumes.
fn precedes(earlier: Spine, later: Spine, runs_on: Bool) -> Bool {
  (from, to) = (earlier.printed.number, later.printed.number)
  if runs_on and from.volume is none and to.volume is none { return from.last < to.first }
  earlier.printed.is_numbered_before(later.printed)
}

// With no volume and a number that comes round again, only the year says which issue a copy is.
fn is_named_by_numbers(issue: Issue, spines: [Spine], runs_on: Bool) -> Bool {
  issue.number.volume is not none
    or (runs_on and spines.count(spine => spine.printed.number == issue.number) == 1)
}

// The neighbors whose dates leave room for another issue.
fn openings_among(spines: [Spine]) -> List<(Spine, Spine)> {
  var openings = List<(Spine, Spine)>()
  for at in 1..spines.size {
    if spines[at - 1].room_until(spines[at]).most > 0 {
      openings.push((spines[at - 1], spines[at]))
    }
  }

  openings
}

// The issue that this would be in another year. If two series lack it, it's from the nearer.
fn ghost_of(issue: Issue, openings: [(Spine, Spine)]) -> Ghost? {
  ghosts = openings.filter_map(it => ghost_between(it.0, issue.number, it.1))
  ghost = try ghosts.min_by(it => issue.months_from(it.issue))
  if is_of_another_year(ghost, issue) { ghost } else { none }
}

// The ghost that would have this first number, if volumes ran all year or the numbers ran on.
fn ghost_between(before: Spine, number: Number, after: Spine) -> Ghost? {
  if not is_between(before.printed.number, number, after.printed.number) { return none }
  first = Number.single(number.volume, number.first)
  length = before.rhythm.most_per_year()
  last_months = List.filled_by(12, month => month)
  [true, false]
    .map(restarts => Habit { length, is_settled: false, restarts, last_months })
    .flat_map(habit => Gap.between(before, after, 0, habit, []).ghosts)
    .first_where(ghost => first.fills(ghost.issue.number))
}

// This goes by the numbers alone, since the year is in doubt.
fn is_between(before: Number, number: Number, after: Number) -> Bool {
  volume = number.volume else return before.last < number.first and number.last < after.first
  from = before.volume else (after.volume else return false)
  (from, before.last) < (volume, number.first)
    and (volume, number.last) < (after.volume else from, after.first)
}

// A ghost's date may be anywhere in its gap if the paper also paused.
fn is_of_another_year(ghost: Ghost, issue: Issue) -> Bool {
  if ghost.evidence == :date_unsure {
    (gap, month) = (months_of_gap(ghost), issue.date.month())
    return not gap.has_month(month) and gap.has_month(gap.from + (month - gap.from).floor_mod(12))
  }

  are_years_apart(issue, ghost.issue, ghost.rhythm)
}

// Dates are good to a month, and a monthly's are exact, though a double may be dated by any of its
// months.
fn are_years_apart(issue: Issue, other: Issue, rhythm: Rhythm) -> Bool {
  months = issue.months_from(other)
  width = max(issue.number.width(), other.number.width())
  leeway = (width - 1) * rhythm.months + (if rhythm == :monthly { 0 } else { 1 })
  months > 6 and min(months % 12, 12 - months % 12) <= leeway
}
