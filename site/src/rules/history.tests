// Plays out the life of an imaginary paper, so that the truth is known, and checks that the survey
// recovers it from the copies alone.
import random
import time { Date }
import ./dates { CoverDate }
import ./fixtures { census_of }
import ./issues { Issue }
import ./numbers { Number }
import ./papers { Scheme, day_after, day_of }
import ./rhythm { Rhythm }
import ./run { survey }
import ./span { Span, Tally }

type Fate = kept | lost | doubled | duplicated | paused

type Paper {
  rhythm: Rhythm,
  scheme: Scheme,
  periods: Int = 0,
  published: Int = 0,
  copies: List<Issue> = [],
  lost: List<Issue> = [],
  pauses: Int = 0,
}

fn Paper.publish(edit self, width: Int = 1) -> Issue {
  day = day_after(day_of(1920, 1, 10), @periods, @rhythm)
  volume = @scheme.volume(@published, @rhythm.per_year)
  first = @scheme.number(@published, @rhythm.per_year)
  @periods += width
  @published += width
  Issue { date: CoverDate.on(day), number: Number { volume, first, last: first + width - 1 } }
}

fn Paper.keep(edit self, count: Int, width: Int = 1) {
  for _ in 0..count {
    issue = @publish(width: width)
    @copies.push(issue)
  }
}

fn Paper.meet(edit self, fate: Fate) {
  match fate {
    :kept => @keep(1)
    :lost => {
      issue = @publish()
      @lost.push(issue)
    }
    :doubled => @keep(1, width: if (@published + 1) % @rhythm.per_year == 0 { 1 } else { 2 })
    :duplicated => {
      issue = @publish()
      @copies.extend([issue, issue])
    }
    // Issues survive on both sides of a pause, or else no copy could say when a lost one was due.
    :paused => {
      @keep(2)
      @periods += 2 * @rhythm.per_year
      @pauses += 1
      @keep(2)
    }
  }
}

fn Paper.is_at_end_of_volume(self, issue: Issue) -> Bool {
  not @copies.any(
    it => it.number.volume == issue.number.volume and it.number.first > issue.number.first
  )
}

// If three volumes in a row lose their ends, the copies may be just those of a paper that paused
// each year, for which nothing may be wanted.
fn Paper.seems_to_break_yearly(self) -> Bool {
  cut_short =
    @lost.filter(it => it.number.last == @rhythm.per_year).map(it => it.number.volume else 0)
  @scheme == :yearly_volumes
    and cut_short.any(volume => cut_short.has(volume + 1) and cut_short.has(volume + 2))
}

// It opens with a whole volume and closes with a kept issue, since no loss beyond the ends can
// show.
fn life(rhythm: Rhythm, scheme: Scheme, fates: [Fate]) -> Paper {
  var paper = Paper { rhythm, scheme }
  paper.keep(rhythm.per_year + 1)
  for fate in fates { paper.meet(fate) }
  paper.keep(1)
  paper
}

fn check_survey(rhythm: Rhythm, scheme: Scheme, fates: [Fate]) {
  paper = life(rhythm, scheme, fates)
  run = survey(paper.copies)
  expect not run.gaps.any(gap => gap.is_mistake())
  expect run.spines.all(spine => spine.rhythm == rhythm and spine.standing == :in_sequence)

  if paper.seems_to_break_yearly() {
    wanted = run.ghosts().map(ghost => ghost.issue.number)
    expect wanted.all(number => paper.lost.any(issue => issue.number == number))
    expect paper.lost.all(issue => wanted.has(issue.number) or paper.is_at_end_of_volume(issue))
    return
  }

  found = run.ghosts().map(ghost => (ghost.issue.date.month(), ghost.issue.number.first))
  expect found == paper.lost.map(issue => (issue.date.month(), issue.number.first))
  expect run.gaps.count(gap => gap.is_pause()) == paper.pauses
}

test "just the lost issues are wanted, and just the pauses are reported" (
  rhythm: Rhythm,
  scheme: Scheme,
  fates: List<Fate>,
) {
  check_survey(rhythm, scheme, fates)
}

test "losses that could pass for a yearly pause don't hide the others" {
  year: List<Fate> = [:lost, :kept, :lost, :kept]
  check_survey(:quarterly, :yearly_volumes, year + year + year)
}

type Slip = Int where -40 <= it <= 40

// Gives one copy the wrong year. The paper has no pauses, since across one the copy could really
// have had that date.
fn check_wrong_year(rhythm: Rhythm, scheme: Scheme, fates: [Fate], choice: u8, years: Int) {
  var paper = life(rhythm, scheme, fates.filter(fate => fate is not (:paused | :duplicated)))
  paper.keep(rhythm.per_year)
  at = 1 + Int(choice) % (paper.copies.size - 2)
  day = paper.copies[at].date.first.plus_months(12 * years) else panic("it's in range")

  // Nothing gives away a copy that still stands in order.
  if paper.copies[at - 1].date.first <= day <= paper.copies[at + 1].date.first { return }
  paper.copies[at].date = CoverDate.on(day)

  run = survey(paper.copies)
  expect run.ghosts().all(ghost => paper.lost.any(it => it.number.fills(ghost.issue.number)))
  expect run.spines.filter(it => it.standing != :in_sequence).map(it => it.printed)
    == [paper.copies[at]]
  expect not run.gaps.any(gap => gap.is_mistake())

  // A flagged copy is no evidence of its volume's length.
  as_if_lost = Paper { ..paper, lost: paper.lost + [paper.copies[at]] }
  expect run.ghosts().size == paper.lost.size or as_if_lost.seems_to_break_yearly()
}

test "a copy with the wrong year is the one finding, and just the lost issues are wanted" (
  rhythm: Rhythm,
  scheme: Scheme,
  fates: List<Fate>,
  choice: u8,
  slip: Slip,
) {
  for years in [-1, 1, Int(slip)] { check_wrong_year(rhythm, scheme, fates, choice, years) }
}

test "a new series fills none of the old one's holes" (
  rhythm: Rhythm,
  scheme: Scheme,
  fates: List<Fate>,
  count: u8,
) {
  paper = life(rhythm, scheme, fates + List.filled(rhythm.per_year, Fate.kept))
  var revival = Paper { rhythm, scheme, periods: paper.periods + 5 * rhythm.per_year }
  revival.keep(2 + Int(count))

  run = survey(paper.copies + revival.copies)
  expect run.spines.all(spine => spine.standing == :in_sequence)
  expect paper.lost.all(
    issue => paper.is_at_end_of_volume(issue)
      or run.ghosts().any(it => issue.number.fills(it.issue.number))
  )
}

type Few = Int where 0 <= it <= 3
type Several = Int where 0 <= it <= 40
type Cover { month: Several, volume: Few?, number: Several, is_double: Bool, has_day: Bool }

fn Cover.issue(self) -> Issue {
  month =
    CoverDate.over(1950 * 12 + @month, 1950 * 12 + @month, :month) else panic("that's a month")
  date = if @has_day { CoverDate.on(month.last) } else { month }
  last = Int(@number) + (if @is_double { 1 } else { 0 })
  Issue { date, number: Number { volume: @volume.map(it => Int(it)), first: @number, last } }
}

test "in any jumble, neither duplicates nor the order of entry change anything" (
  covers: List<Cover>,
  seed: u8,
) {
  copies = covers.map(cover => cover.issue())
  var more = copies + copies[..copies.size / 2]
  var rng = random.new(seed)
  rng.shuffle(edit more)
  expect survey(more) == survey(copies)
}

type Shift = Int where -3 <= it <= 3

// `printed` counts every number on every spine.
type Count { held: Int, printed: Int, doubles: Int, has_flags: Bool, spines: List<Issue> }

fn count_of(covers: [Cover]) -> Count {
  census = census_of(covers.map(cover => cover.issue()))
  run = census.own
  Count {
    held: Tally(census, [], Span.of_years(1950, 1959)).held,
    printed: run.spines.sum(it => it.printed.number.width()),
    doubles: run.spines.count(it => it.printed.number.width() == 2),
    has_flags: run.spines.any(it => it.standing != :in_sequence),
    spines: run.spines.map(it => it.printed),
  }
}

test "no second copy of a double issue adds to the numbers held" (
  crowd: List<Cover>,
  shift: Shift,
  has_day: Bool,
) {
  // With few months and numbers, copies often have to do with each other.
  covers = crowd.map(it => Cover { ..it, month: 3 + it.month % 10, number: it.number % 2 })
  before = count_of(covers)

  // A blank volume matches any. Once a second copy ties it to one, it stops hiding another's
  // issues.
  volumes = Set.of(covers.filter_map(it => it.volume))
  can_unhide = volumes.size > 1 and covers.any(it => it.is_double and it.volume is none)
  for double in covers.filter(cover => cover.is_double) {
    second = Cover { ..double, month: Int(double.month) + shift, has_day }
    after = count_of(covers + [second])
    expect after.doubles <= before.doubles and (after.printed <= before.printed or can_unhide)

    // What a flagged copy adds depends on its neighbors, which change if a spine moves or two join.
    moves_or_joins = before.spines.any(spine => not after.spines.has(spine))
    expect after.held <= before.held
      or (moves_or_joins and (can_unhide or before.has_flags or after.has_flags))
  }
}

// `wait` is how many seasons go by before it.
type SeasonCover {
  wait: Several,
  has_two_seasons: Bool,
  turns: Few,
  number: Several,
  is_double: Bool,
}

test "between two covers that name seasons, no season is wanted twice or if it's on a cover" (
  earlier_rhythm: Rhythm,
  covers: List<SeasonCover>,
) {
  var copies = life(earlier_rhythm, :yearly_volumes, []).copies
  var month = 1922 * 12 + 2, volume = 2
  for cover in covers {
    from = month + 3 * (cover.wait % 8)
    to = from + (if cover.has_two_seasons { 3 } else { 0 })
    first = cover.number % 14 + 1
    volume += cover.turns
    copies.push(Issue {
      date: CoverDate.over(from, to, :season) else panic("those are seasons"),
      number: Number { volume, first, last: first + (if cover.is_double { 1 } else { 0 }) },
    })

    month = to + 3
  }

  run = survey(copies)
  for gap in run.gaps.filter(it => it.before.printed.date.precision == :season) {
    var taken = gap.before.printed.date.last_month()
    for ghost in gap.ghosts {
      expect ghost.issue.date.precision == :season
      expect taken + 3 <= ghost.issue.date.month() <= gap.after.printed.date.month() - 3
      taken = ghost.issue.date.month()
    }
  }

  // One season alone is the newest issue, which goes by its neighbor.
  is_alone = run.spines.count(it => it.printed.date.precision == :season) == 1
  rhythm: Rhythm = if is_alone and earlier_rhythm == :monthly { :monthly } else { :quarterly }
  expect run.spines.all(it => it.printed.date.precision != :season or it.rhythm == rhythm)
}
