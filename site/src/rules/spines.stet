// Stands the issues in order of date, and picks out any whose number doesn't suit its place.
import ./dates { CoverDate, season_end, season_start }
import ./issues { Issue, are_numbered_in_order, only_rise }
import ./misdated { find_misdated, find_second_copies }
import ./numbers { Number, comes_before }
import ./rhythm { Rhythm }
import ./room { Room, undated_numbers }
import ./span { Span }

// A misprint's neighbors leave a number free for it, which is the one that was `meant`. A stray's
// don't, so it may be the date that's wrong. A misdated issue has the wrong year, and fills a hole
// in the months of its `home`.
pub type Standing = in_sequence | misprint(meant: Number) | stray | misdated(home: Span)

// An issue on the shelf. `printed` is never corrected. `follows` and `precedes` are the nearest
// months that other issues are known to take, which a season cover can't have too.
pub data Spine {
  printed: Issue,
  rhythm: Rhythm,
  standing: Standing = :in_sequence,
  follows: Int? = none,
  precedes: Int? = none,
}

// The number that this issue is taken to have, when looking for gaps.
pub fn Spine.counted_number(self) -> Number {
  if @standing is :misprint(meant) { meant } else { @printed.number }
}

pub fn Spine.counted(self) -> Issue { Issue { ..@printed, number: @counted_number() } }

// Only its volume may be a misprint.
pub spec fn Spine.keeps_its_number(self) -> Bool {
  @counted_number().first == @printed.number.first
    and @counted_number().last == @printed.number.last
}

// Gaps are only measured between issues that belong where they stand.
pub fn Spine.is_in_place(self) -> Bool {
  claim result == (@standing is not (:stray | :misdated(_)))

  @standing is :in_sequence | :misprint(_)
}

// The months that a monthly's season cover may stand for. Any other issue has none.
pub fn Spine.season(self) -> Span? {
  if @rhythm != :monthly or not @printed.date.is_season() { return none }
  (first, last) = (season_start(@printed.date.month()), season_end(@printed.date.last_month()))
  from = @follows.map(month => (month + 1).clamp(first, last)) else first
  to = @precedes.map(month => (month - 1).clamp(from, last)) else last
  Span { from, to }
}

// The issue with all of its season, no month of which is a pause.
pub fn Spine.widest(self) -> Issue { @dated(@season() else return @printed) }

// The issue with just one month of its season, the nearest to this one.
pub fn Spine.nearest(self, month: Int) -> Issue {
  season = @season() else return @printed
  own = month.clamp(season.from, season.to)
  @dated(Span { from: own, to: own })
}

fn Spine.dated(self, months: Span) -> Issue {
  date = CoverDate.over(months.from, months.to, :month) else panic("those are a cover's months")
  Issue { ..@printed, date }
}

pub fn Spine.room_until(self, later: Spine) -> Room {
  @room_by(@rhythm, later).widened(@room_by(later.rhythm, later))
}

// A season cover leaves the least room if it takes all of its months, and the most if it takes one.
pub fn Spine.room_by(self, rhythm: Rhythm, later: Spine) -> Room {
  outside = Room.between(@widest(), later.widest(), rhythm)
  if @season() is none and later.season() is none { return outside }
  room = outside.widened(Room.between(@nearest(0), later.nearest(Int.max_value()), rhythm))
  Room { least: outside.least, most: room.most, in_season: room.most - outside.most }
}

// The rhythm by which to judge what's missing after this issue. A season cover may be shelved as
// a quarterly's though its volume is of another kind.
pub fn Spine.rhythm_until(self, later: Spine) -> Rhythm {
  last = @counted_number().last
  is_of_later_kind = @counted().volumes_until(later.counted()) == 0
    or (last > @rhythm.per_year and later.counted_number().first <= last)
  if @printed.date.is_season() and is_of_later_kind { later.rhythm } else { @rhythm }
}

pub fn places_of(spines: [Spine]) -> Map<Issue, Int> {
  claim every spine in spines {
    result.get(spine.printed) is some(at) and spines.get(at)?.printed == spine.printed
  }

  Map.of(List.filled_by(spines.size, at => at), at => (spines[at].printed, at))
}

pub fn line_up(issues: [Issue], rhythms: [Rhythm]) -> List<Spine> {
  claim result.map(spine => spine.printed) == issues
  claim if only_rise(issues) {
    every spine in result { spine.keeps_its_number() }
  }

  claim if are_numbered_in_order(issues) {
    every spine in result { spine.is_in_place() }
  }

  plain = List.filled_by(issues.size, at => Spine { printed: issues[at], rhythm: rhythms[at] })
  misdated = find_misdated(plain)
  second_copies = find_second_copies(plain)
  var spines = List<Spine>()
  for at, issue in issues {
    invariant spines.size == at and every done, spine in spines { spine.printed == issues[done] }
    invariant if are_numbered_in_order(issues) {
      every spine in spines { spine.is_in_place() }
    }

    invariant if are_numbered_in_order(issues) and 0 < at < issues.size {
      comes_before(spines[at - 1].counted_number(), issues[at].number)
    }

    previous = spines.last_where(spine => spine.is_in_place())

    // On a shelf that's in order, an issue is judged by the two that stand next to it.
    prove if are_numbered_in_order(issues) {
      previous == spines.last() and every other: Size { not misdated.has(other) }
    }

    var next = at + 1
    while misdated.has(next) {
      invariant next > at and if are_numbered_in_order(issues) { next == at + 1 }

      next += 1
    }

    standing: Standing = match (previous, plain.get(next)) {
      _ if misdated.get(at) is some(home) => :misdated(home)
      (some(before), some(after))
        if plain.get(next + 1) is some(beyond)
          and opens_volume_soundly(before, plain[at], after, beyond) => :in_sequence
      (some(before), some(after)) => match standing_between(before, plain[at], after) {
        :misprint(meant) if is_left_free(meant, before, issue, after) => :misprint(meant)
        _ if second_copies.has(at) => :stray
        :misprint(meant) if overlaps_by_double(before, plain[at], meant) => :in_sequence
        other => other
      }
      _ if issues.size <= 2 or may_begin_series(issue, issues[0]) => :in_sequence
      _ if second_copies.has(at) => :stray
      (some(before), none) if is_far_adrift(before.counted(), issue) => :stray
      (none, some(after))
        if is_far_adrift(issue, after.printed) or opens_next_volume(issue, after.printed) => :stray
      else => :in_sequence
    }

    spines.push(Spine { printed: issue, rhythm: rhythms[at], standing })
  }

  spines
}

// Any number is in order at the turn of a volume, so that alone doesn't show that it's free.
fn is_left_free(meant: Number, before: Spine, issue: Issue, after: Spine) -> Bool {
  is_taken =
    meant.first <= before.counted_number().last <= meant.last and before.printed.is_near(issue)
  not is_taken and (meant.first == issue.number.first or meant.last < after.printed.number.first)
}

// Whether the two share a number because one is a double. To count the later as `meant` would then
// take more numbers than their months have, or than a year has.
fn overlaps_by_double(before: Spine, spine: Spine, meant: Number) -> Bool {
  (earlier, later, rhythm) = (before.counted(), spine.printed, spine.rhythm)
  undated = undated_numbers(earlier, rhythm) + undated_numbers(later, rhythm)
  max(earlier.number.width(), later.number.width()) > 1
    and earlier.number.fills(Number.single(later.number.volume, later.number.first))
    and earlier.is_near(later)
    and (undated > before.room_until(spine).most or meant.last > rhythm.most_per_year())
}

// A series begins with Vol. 1, No. 1, unless that's the very issue that the oldest one follows.
fn may_begin_series(issue: Issue, oldest: Issue) -> Bool {
  issue.number.first == 1
    and (issue.number.volume else 1) == 1
    and not issue.number.is_followed_by(oldest.number)
}

// An issue at either end has one neighbor, so being out of order isn't enough to doubt it. It also
// has to be over a year away, as a mistyped year would leave it.
fn is_far_adrift(earlier: Issue, later: Issue) -> Bool {
  not earlier.is_numbered_before(later) and earlier.date.days_until(later.date) > 366
}

// Whether the issue is No. 1 of the volume that comes after the other's.
fn opens_next_volume(issue: Issue, other: Issue) -> Bool {
  other.volumes_until(issue) == 1 and issue.number.first == 1
}

fn standing_between(before: Spine, spine: Spine, after: Spine) -> Standing {
  claim if lies_between(before, spine.printed, after) {
    result == :in_sequence
      or (result is :misprint(meant)
        and meant.volume == spine.printed.number.volume
        and meant.last < after.printed.number.first)
  }

  spec printed = spine.printed.number
  claim if before.counted_number().last < printed.first
      and printed.last < after.printed.number.first {
    if result is :misprint(meant) { meant.first == printed.first and meant.last == printed.last }
  }

  if running_number(before, spine, after) is some(meant) { return :misprint(meant) }
  is_doubted = before.counted().is_numbered_before(after.printed)
    and not lies_between(before, spine.printed, after)
    and not could_lead_to(before, spine)
    and not could_lead_to(spine, after)
    and not (opens_next_volume(spine.printed, before.counted())
      and before.counted().volumes_until(after.printed) > 0)
  if not is_doubted { return :in_sequence }
  if meant_number(before, spine, after) is some(meant) { :misprint(meant) } else { :stray }
}

// Whether the issue opens a volume, as its No. 1 or by running on, and the one `beyond` its
// neighbor bears it out. If they're out of order, it's then that neighbor that's wrong.
fn opens_volume_soundly(before: Spine, spine: Spine, after: Spine, beyond: Spine) -> Bool {
  skipped = spine.printed.number.first - before.counted_number().last - 1
  before.counted().volumes_until(spine.printed) == 1
    and (spine.printed.number.first == 1
      or 0 <= skipped <= before.room_until(spine).out_of_season())
    and spine.printed.volumes_until(after.printed) == 0
    and could_lead_to(spine, beyond)
}

// At the turn of a volume, any number seems to be in order. But if those on either side run on in
// step with the dates, one that isn't between them is a misprint of this.
fn running_number(before: Spine, spine: Spine, after: Spine) -> Number? {
  claim if result is some(meant) {
    meant.volume == spine.printed.number.volume and meant.last < after.printed.number.first
  }

  (from, printed, to) = (before.counted_number(), spine.printed.number, after.printed.number)
  if from.last < printed.first and printed.last < to.first { return none }
  turns =
    (before.counted().volumes_until(spine.printed), spine.printed.volumes_until(after.printed))
  if turns is not ((0, 1) | (1, 0)) { return none }
  if could_lead_to(before, spine) or could_lead_to(spine, after) { return none }

  first = from.last + 1 + before.room_until(spine).least
  meant = Number { volume: printed.volume, first, last: first + printed.width() - 1 }
  if to.first == meant.last + 1 + spine.room_until(after).least { meant } else { none }
}

fn lies_between(before: Spine, issue: Issue, after: Spine) -> Bool {
  before.counted().is_numbered_before(issue) and issue.is_numbered_before(after.printed)
}

// Whether the dates allow for every number between two issues of a volume. A month that a season
// cover could spare is too little to excuse a number that's out of order.
pub fn could_lead_to(earlier: Spine, later: Spine) -> Bool {
  (from, to) = (earlier.counted(), later.counted())
  skipped = to.number.first - from.number.last - 1
  from.volumes_until(to) == 0 and 0 <= skipped <= earlier.room_until(later).out_of_season()
}

// Counts on from one neighbor and back from the other, first by the dates, and then as if the paper
// had paused. A printer gets the volume or the number wrong, but seldom both.
fn meant_number(before: Spine, spine: Spine, after: Spine) -> Number? {
  claim if result is some(meant) {
    meant.last - meant.first == spine.printed.number.last - spine.printed.number.first
      and (meant.first == spine.printed.number.first or meant.volume == spine.printed.number.volume)
      and lies_between(before, Issue { ..spine.printed, number: meant }, after)
  }

  (from, printed, to) = (before.counted().number, spine.printed.number, after.printed.number)
  guesses = [
    (from.volume, from.last + 1 + before.room_until(spine).least),
    (to.volume, to.first - printed.width() - spine.room_until(after).least),
    (from.volume, from.last + 1),
  ]

  fitting = guesses
    .map(((volume, first)) => Number { volume, first, last: first + printed.width() - 1 })
    .filter(number => number.first >= 1)
    .filter(number => lies_between(before, Issue { ..spine.printed, number }, after))
  prove every number in fitting {
    lies_between(before, Issue { ..spine.printed, number }, after)
  }

  // A volume's No. 1 may have been numbered on from the old one.
  if fitting.first_where(it => it.first == 1 and it.volume == printed.volume) is some(opening) {
    return opening
  }

  fitting.first_where(number => number.first == printed.first)
    else fitting.filter(number => number.volume == printed.volume).first()
}
