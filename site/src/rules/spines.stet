// Stands the issues in order of date, and picks out any whose number doesn't suit its place.
import ./issues { Issue }
import ./numbers { Number }
import ./rhythm { Rhythm }
import ./room { Room }

// A misprint's neighbors leave a number free for it, which is the one that was `meant`. A stray's
// don't, so it may be the date that's wrong.
pub type Standing = in_sequence | misprint(meant: Number) | stray

// An issue on the shelf. `printed` is never corrected.
pub data Spine { printed: Issue, rhythm: Rhythm, standing: Standing = :in_sequence }

// The number that this issue is taken to have, when looking for gaps.
pub fn Spine.counted_number(self) -> Number {
  if @standing is :misprint(meant) { meant } else { @printed.number }
}

pub fn Spine.counted(self) -> Issue { Issue { date: @printed.date, number: @counted_number() } }

pub fn Spine.room_until(self, later: Spine) -> Room {
  Room.between(@printed, later.printed, @rhythm)
    .widened(Room.between(@printed, later.printed, later.rhythm))
}

// The rhythm by which to judge what's missing after this issue. A monthly's summer or winter issue
// is shelved as a quarterly's, but its volume is still a monthly one.
pub fn Spine.rhythm_until(self, later: Spine) -> Rhythm {
  last = @counted_number().last
  is_of_later_kind = @counted().volumes_until(later.counted()) == 0
    or (last > @rhythm.per_year and later.counted_number().first <= last)
  if @printed.date.is_season() and is_of_later_kind { later.rhythm } else { @rhythm }
}

pub fn line_up(issues: [Issue], rhythms: [Rhythm]) -> List<Spine> {
  claim result.map(spine => spine.printed) == issues

  plain = List.filled_by(issues.size, at => Spine { printed: issues[at], rhythm: rhythms[at] })
  var spines = List<Spine>()
  for at, issue in issues {
    previous = spines.last_where(spine => spine.standing != :stray)
    standing: Standing = match (previous, plain.get(at + 1)) {
      (some(before), some(after)) => standing_between(before, plain[at], after)
      (some(before), none) if at >= 2 and is_far_adrift(issue, before.counted(), issue) => :stray
      (none, some(after)) if issues.size > 2 and is_far_adrift(issue, issue, after.printed) =>
        :stray
      else => :in_sequence
    }

    spines.push(Spine { printed: issue, rhythm: rhythms[at], standing })
  }

  spines
}

// An issue at either end has one neighbor, so it's only doubted if it's both out of order and over
// a year away, as a mistyped year would leave it. A No. 1 may begin a new series.
fn is_far_adrift(issue: Issue, earlier: Issue, later: Issue) -> Bool {
  issue.number.first != 1
    and not earlier.is_numbered_before(later)
    and earlier.date.days_until(later.date) > 366
}

fn standing_between(before: Spine, spine: Spine, after: Spine) -> Standing {
  is_doubted = before.counted().is_numbered_before(after.printed)
    and not lies_between(before, spine.printed, after)
    and not could_lead_to(before, spine)
    and not could_lead_to(spine, after)
    and not (before.counted().volumes_until(spine.printed) == 1 and spine.printed.number.first == 1)
  if not is_doubted { return :in_sequence }
  if meant_number(before, spine, after) is some(meant) { :misprint(meant) } else { :stray }
}

fn lies_between(before: Spine, issue: Issue, after: Spine) -> Bool {
  before.counted().is_numbered_before(issue) and issue.is_numbered_before(after.printed)
}

// Whether the dates allow for every number between two issues of a volume.
fn could_lead_to(earlier: Spine, later: Spine) -> Bool {
  (from, to) = (earlier.counted(), later.counted())
  skipped = to.number.first - from.number.last - 1
  from.volumes_until(to) == 0 and 0 <= skipped <= earlier.room_until(later).most
}

// Counts on from one neighbor and back from the other, first by the dates, and then as if the paper
// had paused. A printer gets the volume or the number wrong, but seldom both.
fn meant_number(before: Spine, spine: Spine, after: Spine) -> Number? {
  (from, printed, to) = (before.counted().number, spine.printed.number, after.printed.number)
  guesses = [
    (from.volume, from.last + 1 + before.room_until(spine).least),
    (to.volume, to.first - printed.width() - spine.room_until(after).least),
    (from.volume, from.last + 1),
  ]

  fitting = guesses
    .map(((volume, first)) => Number { volume, first, last: first + printed.width() - 1 })
    .filter(number => number.first >= 1)
    .filter(number => lies_between(before, Issue { date: spine.printed.date, number }, after))
  fitting.first_where(number => number.first == printed.first)
    else fitting.filter(number => number.volume == printed.volume).first()
}
