// Plays out lives that are less tidy than those in history.tests. A paper here may change its
// rhythm, misprint a number or lose issues beside a pause, and its oldest copy may be from any time
// of year.
import time { Date }
import ./dates { CoverDate }
import ./gaps { Gap }
import ./issues { Issue }
import ./numbers { Number }
import ./papers { Scheme, day_after, day_of }
import ./rhythm { Rhythm }
import ./run { survey }
import ./spines { Spine }

type Years = Int where 3 <= it <= 4
type Reign { rhythm: Rhythm, years: Years }
type Reigns = List<Reign> where 1 <= it.size <= 3

// Each `at` picks an issue, counting round as often as it takes.
type Length = Int where 1 <= it <= 8
type Stretch { at: u16, issues: Length }
type Stretches = List<Stretch> where it.size <= 6
type Error = Int where -20 <= it <= 20
type Misprint { at: u16, error: Error, is_in_volume: Bool }
type Misprints = List<Misprint> where it.size <= 3

type Life {
  scheme: Scheme,
  reigns: Reigns,
  has_days: Bool,
  oldest: u8 = 0,
  losses: Stretches = [],
  pauses: Stretches = [],
  misprints: Misprints = [],
}

// `printed` is what the cover says, and `issue` is what it should have said.
type Published {
  issue: Issue,
  printed: Issue,
  rhythm: Rhythm,
  year: Int,
  follows_pause: Bool,
  is_kept: Bool = true,
}

fn Published.is_sound(self) -> Bool { @is_kept and @printed == @issue }

fn Life.print_all(self) -> List<Published> {
  total = @reigns.sum(reign => reign.years * reign.rhythm.per_year)
  var all = List<Published>(), volume = 0
  var day = day_of(1920, 1, 10)
  for reign in @reigns {
    // An issue that's dated by its month has that month to itself.
    if reign.rhythm.months > 0 and all.last() is some(last) and last.rhythm.months == 0 {
      day = day_after(last.issue.date.first.with_day(10), 1, :monthly)
    }

    for count in 0..reign.years * reign.rhythm.per_year {
      if count % reign.rhythm.per_year == 0 { volume += 1 }
      silence = @pauses.filter(it => Int(it.at) % total == all.size).sum(it => it.issues)
      day = day_after(day, silence, reign.rhythm)
      number = Number.single(
        if @scheme == :no_volumes { none } else { volume },
        1 + if @scheme == :yearly_volumes { count % reign.rhythm.per_year } else { all.size },
      )

      issue = Issue { date: @cover_date(day, reign.rhythm), number }
      all.push(Published {
        issue,
        printed: issue,
        rhythm: reign.rhythm,
        year: volume,
        follows_pause: silence > 0,
      })

      day = day_after(day, 1, reign.rhythm)
    }
  }

  all
}

fn Life.cover_date(self, day: Date, rhythm: Rhythm) -> CoverDate {
  exact = CoverDate.on(day)
  if @has_days or rhythm.months == 0 { return exact }
  CoverDate.over(exact.month(), exact.month(), :month) else panic("that's a month")
}

// Every issue from the oldest copy to the newest.
fn Life.published(self) -> List<Published> {
  var all = @print_all()
  for loss in @losses {
    from = Int(loss.at) % all.size
    for at in from..min(from + loss.issues, all.size - 1) { all[at].is_kept = false }
  }

  all.remove_range(0, Int(@oldest) % @reigns[0].rhythm.per_year)
  all[0].is_kept = true
  for misprint in @misprints {
    at = Int(misprint.at) % all.size
    if can_misprint(all, at) { all[at].printed.number = misprint.of(all[at].issue.number) }
  }

  all
}

// A lone misprint has two sound copies on each side.
fn can_misprint(all: [Published], at: Int) -> Bool {
  2 <= at < all.size - 2 and all[at - 2..at + 3].all(it => it.is_sound() and not it.follows_pause)
}

fn Misprint.of(self, number: Number) -> Number {
  if @is_in_volume {
    return Number { ..number, volume: number.volume.map(it => max(it + @error, 1)) }
  }

  Number.single(number.volume, max(number.first + @error, 1))
}

// Whether some volume after the first has no two sound copies in a row, to show its rhythm.
fn is_sparse(all: [Published]) -> Bool {
  var shown = Set<Int>()
  for at in 1..all.size {
    are_sound = all[at - 1..at + 1].all(it => it.is_sound())
    if are_sound and all[at - 1].year == all[at].year and not all[at].follows_pause {
      _ = shown.add(all[at].year)
    }
  }

  all.any(it => it.year > 1 and not shown.has(it.year))
}

// Whether three volumes in a row have lost their last number. history.tests checks that case.
fn seems_to_break_yearly(all: [Published]) -> Bool {
  cut_short = all
    .filter(it => not it.is_kept and it.issue.number.first == it.rhythm.per_year)
    .map(it => it.year)
  cut_short.any(year => cut_short.has(year + 1) and cut_short.has(year + 2))
}

// Whether losses have left no sign that this rhythm's numbers ever began again.
fn seem_to_run_on(kept: [Published], rhythm: Rhythm) -> Bool {
  numbers = kept.filter(it => it.rhythm == rhythm).map(it => it.issue.number.first)
  numbers == numbers.sorted()
}

// A misprint that the covers can't settle.
fn is_misleading(all: [Published], at: Int, scheme: Scheme) -> Bool {
  printed = all[at].printed.number
  lengthens_volume = all[at + 1].issue.number.first == 1 and printed.first > all[at].rhythm.per_year
  is_missing_elsewhere = all.any(it => {
    it.issue.number.first == printed.first
      and (it.issue.number.volume == printed.volume or scheme == :running_numbers)
      and it != all[at]
      and not it.is_sound()
  })

  // In Vols. 5, 6, 5, 6, either of the middle two could be the wrong one.
  blurs_turn = scheme == :running_numbers
    and printed.volume != all[at].issue.number.volume
    and [at - 2, at + 2].any(it => all[it].issue.number.volume == printed.volume)
  lengthens_volume or is_missing_elsewhere or blurs_turn
}

// Two pauses or misprints close together can pass for another rhythm. Where it really changes, only
// a new volume says which issue was the first, and only if nothing else is amiss.
fn show_their_rhythms(nearby: [Published], scheme: Scheme) -> Bool {
  mishaps = nearby.count(it => it.follows_pause or it.printed != it.issue)
  if nearby.all(it => it.rhythm == nearby[0].rhythm) { return mishaps <= 1 }
  scheme != :no_volumes and mishaps == 0
}

fn check_spine(spine: Spine, truth: Published, scheme: Scheme) {
  expect spine.is_in_place() and spine.counted_number().first == truth.issue.number.first
  if truth.is_sound() { expect spine.standing == :in_sequence }

  // Running numbers don't say on which side of a turn an issue is.
  if scheme != :running_numbers { expect spine.counted() == truth.issue }
}

// `issues` runs from one copy through the next, and `gap` is what was reported between them.
fn check_gap(gap: Gap?, issues: [Published], scheme: Scheme) {
  (before, lost, after) = (issues[0], issues[1..issues.size - 1], issues[issues.size - 1])
  has_paused = issues[1..].any(it => it.follows_pause)
  wanted = gap?.ghosts else []
  var ghosts = wanted.map(ghost => ghost.issue)

  // Among losses at the turn of a volume, a week's pause can pass for a No. 53.
  if scheme == :yearly_volumes and has_paused and not lost.is_empty() and before.rhythm.slack > 0 {
    extra = Number.single(before.year, before.rhythm.per_year + 1)
    ghosts.retain(it => it.number != extra)
  }

  // Running numbers that are still this low could have begun again in a year's silence.
  is_long = has_paused and before.issue.months_from(after.issue) >= 12
  is_low = after.issue.number.first <= after.rhythm.per_year + after.rhythm.slack
  if scheme != :yearly_volumes and is_long and is_low and not lost.is_empty() { return }

  // Whatever is wanted was lost here, and is wanted once.
  found = lost.filter(it => ghosts.any(ghost => it.issue.number.fills(ghost.number)))
  expect ghosts.map(it => it.number.first) == found.map(it => it.issue.number.first)

  // A volume's last numbers are only wanted if the next is seen to begin on time, and weeks don't
  // divide into months.
  is_on_time = not has_paused and (before.rhythm.months == 0) == (after.rhythm.months == 0)
  for issue in lost {
    is_last = scheme == :yearly_volumes and issue.year < after.year
    expect found.has(issue) or (is_last and not is_on_time)
  }

  expect not (gap?.is_mistake() else false)
  is_pause = gap?.is_pause() else false
  if before.rhythm != after.rhythm {
    expect not is_pause or has_paused or found != lost

    // Only a new volume's No. 1 says where among the losses the rhythm changed.
    if scheme == :yearly_volumes and not has_paused and after.year == before.year + 1 {
      expect wanted.map(it => (it.issue.date.month(), it.rhythm))
        == found.map(it => (it.issue.date.month(), it.rhythm))
    }
  } else if has_paused {
    expect is_pause == ghosts.is_empty()
    expect wanted.size > ghosts.size or wanted.all(ghost => ghost.evidence != :clear)
  } else {
    expect not is_pause
    expect ghosts.map(it => it.date.month()) == lost.map(it => it.issue.date.month())
  }
}

// Returns false if the copies were too few or too misleading to be held to the truth.
fn check_life(life: Life) -> Bool {
  all = life.published()
  places = List.filled_by(all.size, at => at).filter(at => all[at].is_kept)
  kept = places.map(at => all[at])
  run = survey(kept.map(it => it.printed).reversed())
  expect run.spines.map(it => it.printed) == kept.map(it => it.printed)

  are_shown = List.filled_by(kept.size, at => {
    (from, to) = (places[max(at - 5, 0)], places[min(at + 5, kept.size - 1)])
    show_their_rhythms(all[from..to + 1], life.scheme)
  })

  if is_sparse(all) or seems_to_break_yearly(all) { return false }
  if life.scheme == :yearly_volumes and life.reigns.any(it => seem_to_run_on(kept, it.rhythm)) {
    return false
  }

  for at, truth in kept {
    if truth.is_sound() { continue }
    if not are_shown[at] or is_misleading(all, places[at], life.scheme) { return false }
  }

  for at, spine in run.spines {
    check_spine(spine, kept[at], life.scheme)
    if are_shown[at] { expect spine.rhythm == kept[at].rhythm }

    // A gap is measured by its issues' rhythms.
    if at == 0 or [at - 1, at].any(it => run.spines[it].rhythm != kept[it].rhythm) { continue }
    gap = run.gaps.first_where(it => it.after.printed == spine.printed)
    check_gap(gap, all[places[at - 1]..places[at] + 1], life.scheme)
  }

  true
}

test "an eventful life's rhythms, losses, pauses and misprints are told apart" (life: Life) {
  _ = check_life(life)
}

test "a life with one of everything is held to the truth, whatever its two rhythms" {
  (first, second) = (Rhythm.all[each(0..5)], Rhythm.all[each(0..5)])
  pause = u16(4 * first.per_year + 3 * second.per_year)
  expect check_life(Life {
    scheme: each(Scheme.yearly_volumes, :running_numbers, :no_volumes),
    reigns: [Reign { rhythm: first, years: 4 }, Reign { rhythm: second, years: 4 }],
    has_days: each(false, true),
    oldest: 1,
    losses: [Stretch { at: 2, issues: 1 }, Stretch { at: pause, issues: 1 }],
    pauses: [Stretch { at: pause + 1, issues: 3 }],
    misprints: [
      Misprint { at: u16(2 * first.per_year), error: 7, is_in_volume: each(false, true) },
    ],
  })
}

test "a good copy isn't doubted because its neighbors happen to run on in step with the dates" {
  expect check_life(Life {
    scheme: :yearly_volumes,
    reigns: [Reign { rhythm: :quarterly, years: 3 }, Reign { rhythm: :fortnightly, years: 3 }],
    has_days: false,
    losses: [Stretch { at: 12, issues: 3 }, Stretch { at: 16, issues: 2 }],
    pauses: [Stretch { at: 12, issues: 1 }, Stretch { at: 16, issues: 2 }],
  })
}

test "issues that are lost at a change of rhythm have their own months, whatever the two rhythms" {
  (first, second) = (Rhythm.all[each(0..5)], Rhythm.all[each(0..5)])
  (closing, opening) = each((1, 0), (0, 1), (2, 2))
  expect check_life(Life {
    scheme: :yearly_volumes,
    reigns: [Reign { rhythm: first, years: 3 }, Reign { rhythm: second, years: 3 }],
    has_days: each(false, true),
    losses: [Stretch { at: u16(3 * first.per_year - closing), issues: closing + opening }],
  })
}
