// Weighs the dates against the numbers. It takes both to make a loss: dates alone make a pause, and
// numbers alone a mistake.
import ./dates { CoverDate }
import ./ghost_dates { date_losses }
import ./issues { Issue }
import ./numbering { Numbering, Step, numbering_between, runs_into_next_volume }
import ./numbers { Number, are_of_two_volumes }
import ./rhythm { Rhythm }
import ./room { Room }
import ./spines { Spine }
import ./volumes { Habit }

pub table Evidence | summary: Str {
  clear            | "Dates and numbers agree"
  volume_end       | "Likely, by the volume's length"
  date_unsure      | "Date unsure"
  number_unsure    | "Number unsure"
}

// An issue that seems to have been published, and isn't on the shelf.
// `window` has the dates of the issues on either side.
pub data Ghost { issue: Issue, rhythm: Rhythm, evidence: Evidence, window: (CoverDate, CoverDate) }

pub fn Ghost.due(self) -> Text {
  if @evidence != :date_unsure { return @issue.date.describe() }
  "Between {@window.0.describe()} and {@window.1.describe()}"
}

// What lies between two neighboring issues.
pub type Gap {
  pub readonly before: Spine,
  pub readonly after: Spine,
  pub readonly room: Room,
  pub readonly numbering: Numbering,
  pub readonly ghosts: List<Ghost>,
}
  // Unbroken numbering never adds to the wanted list, however long the silence.
  claim if @numbering.step == :unbroken { @ghosts.is_empty() }
  claim if @before.printed.number.is_followed_by(@after.printed.number) {
    @numbering.step == :unbroken
  }
  // The dates have room for every ghost, and the numbering skips each one's number.
  claim @ghosts.size <= @room.most
  claim every ghost in @ghosts { @numbering.skipped.has(ghost.issue.number) }

pub fn Gap.is_pause(self) -> Bool { @numbering.step == :unbroken and @room.least > 0 }

// The month by which a pause is over.
pub fn Gap.resumed(self) -> Int { @after.widest().date.month() }

pub fn Gap.is_mistake(self) -> Bool {
  match @numbering.step {
    :unbroken => false
    :skips => @numbering.skipped.size > @room.most
    :skips_volume | :repeats | :goes_back => true
  }
}

pub fn Gap.is_finding(self) -> Bool {
  // A gap only goes unreported if nothing skips, or if the dates allow for what does and none of it
  // is wanted.
  claim (not result)
    == ((@numbering.step == :unbroken and @room.least == 0)
      or (@numbering.step == :skips
        and @numbering.skipped.size <= @room.most
        and @ghosts.is_empty()))

  @is_pause() or @is_mistake() or not @ghosts.is_empty()
}

pub spec fn Gap.joins(self, earlier: Spine, later: Spine) -> Bool {
  @before.printed == earlier.printed
    and @before.standing == earlier.standing
    and @after.printed == later.printed
    and @after.standing == later.standing
}

pub spec fn are_of_one_volume(before: Spine, after: Spine) -> Bool {
  before.counted_number().volume is some(volume) and after.counted_number().volume == volume
}

pub spec fn is_broken_in_print(before: Spine, after: Spine) -> Bool {
  after.printed.number.first != before.printed.number.last + 1
    or are_of_two_volumes(before.printed.number, after.printed.number)
}

// Each number between the two is wanted, unless it's on the shelf somewhere else.
pub spec fn accounts_for_skipped(
  before: Spine,
  after: Spine,
  ghosts: [Ghost],
  shelf: [Spine],
) -> Bool {
  (from, to) = (before.counted_number(), after.counted_number())
  every number in from.last + 1..to.first {
    ghosts.any(ghost => ghost.issue.number == Number.single(from.volume, number))
      or shelf.any(spine => spine.counted_number().fills(Number.single(from.volume, number)))
  }
}

// Within a volume, only the numbers between the two are wanted. If the dates have room for them
// all, none is left out, and otherwise it's a numbering mistake.
pub spec fn Gap.wants_just_the_skipped(self, shelf: [Spine]) -> Bool {
  (from, to) = (@before.counted_number(), @after.counted_number())
  has_room = to.first - from.last - 1 <= @room.most
  if are_of_one_volume(@before, @after) {
    (every ghost in @ghosts { from.last < ghost.issue.number.first < to.first })
      and if is_broken_in_print(@before, @after) {
        if has_room { accounts_for_skipped(@before, @after, @ghosts, shelf) } else { @is_mistake() }
      }
  }
}

// Whether the printed numbers follow each other, and no cover puts them in different volumes.
pub spec fn is_unbroken_in_print(before: Issue, after: Issue, shelf: [Spine]) -> Bool {
  (from, to) = (before.number, after.number)
  to.first == from.last + 1 and match (from.volume, to.volume) {
    (some(volume), none) => every at in 1..shelf.size {
      if shelf[at - 1].printed == after and shelf[at].printed.number.volume is some(next) {
        next <= volume or (next == volume + 1 and shelf[at].printed.number.first <= to.last)
      }
    }
    (none, some(volume)) => every at in 1..shelf.size {
      if shelf[at].printed == before and shelf[at - 1].printed.number.volume is some(previous) {
        previous >= volume
          or (previous == volume - 1 and shelf[at - 1].printed.number.last >= from.first)
      }
    }
    else => from.volume == to.volume
  }
}

// `strays` is how many stray issues stand between the two, and `shelf` has every issue.
pub fn Gap.between(before: Spine, after: Spine, strays: Size, habit: Habit, shelf: [Spine]) -> Gap {
  claim result.before == before and result.after == after

  claim if is_unbroken_in_print(before.printed, after.printed, shelf) {
    result.numbering.step == :unbroken
  }

  claim if runs_into_next_volume(
    before.counted_number(),
    after.counted_number(),
    result.room,
    habit.restarts,
    after.counted_number().first <= habit.longest,
  ) {
    result.ghosts.is_empty()
  }

  // Nobody is asked for an issue that the society already has.
  claim every ghost in result.ghosts { not is_shelved(ghost.issue, shelf) }

  claim result.room.most == before.room_until(after).most
  claim result.wants_just_the_skipped(shelf)

  by_dates = before.room_until(after)
  room = Room { ..by_dates, least: max(by_dates.least - strays, 0) }
  numbering = if follows_allowing_blank_volume(before.printed, after.printed, shelf) {
    Numbering { step: :unbroken }
  } else {
    numbering_between(before, after, room, habit)
  }

  candidates = ghosts_for(numbering.skipped, before, after, room, shelf)
  ghosts = without_shelved(candidates, shelf)
  spec from = before.counted_number()
  spec to = after.counted_number()
  prove if are_of_one_volume(before, after)
      and is_broken_in_print(before, after)
      and to.first - from.last - 1 <= room.most {
    every number in from.last + 1..to.first {
      candidates[number - from.last - 1].issue.number == Number.single(from.volume, number)
    }
  }

  Gap { before, after, room, numbering, ghosts }
}

// The same gap, where something else has shown that nothing is missing from it.
pub fn Gap.closed(self) -> Gap {
  claim result.ghosts.is_empty()

  if @ghosts.is_empty() { return self }
  follows = @after.printed.number.first == @before.printed.number.last + 1
  numbering = if follows { Numbering { step: :unbroken } } else { @numbering }
  Gap { ..self, numbering, ghosts: [] }
}

// Whether the later has the next number of the same volume. A blank volume matches any, unless the
// issue on its other side shows that a volume has gone by.
fn follows_allowing_blank_volume(before: Issue, after: Issue, shelf: [Spine]) -> Bool {
  (from, to) = (before.number, after.number)
  if to.first != from.last + 1 { return false }
  match (from.volume, to.volume) {
    (some(volume), none) => {
      next = number_beside(after, 1, shelf) else return true
      not Number { ..to, volume }.is_a_volume_behind(next)
    }
    (none, some(volume)) => {
      previous = number_beside(before, -1, shelf) else return true
      not previous.is_a_volume_behind(Number { ..from, volume })
    }
    else => from.volume == to.volume
  }
}

fn number_beside(issue: Issue, side: Int, shelf: [Spine]) -> Number? {
  at = try shelf.find_where(spine => spine.printed == issue)
  shelf.get(at + side)?.printed.number
}

fn without_shelved(ghosts: [Ghost], shelf: [Spine]) -> List<Ghost> {
  claim every ghost in ghosts {
    result.has(ghost) or shelf.any(spine => spine.counted_number().fills(ghost.issue.number))
  }

  ghosts.filter(ghost => not is_shelved(ghost.issue, shelf))
}

// A number can come round again in another year or a new series, so it only stands for the same
// issue within this many days.
const same_issue_days = 300

// A stray's date can't be trusted, so its volume and number are enough. A misdated issue is
// known to be from one gap, and fills no other series' hole.
pub fn is_shelved(issue: Issue, shelf: [Spine]) -> Bool {
  claim every spine in shelf {
    if spine.counted_number().fills(issue.number)
        and -300 <= spine.printed.date.days_until(issue.date) <= 300 {
      result
    }
  }

  // An issue that belongs where it stands fills no hole in another year.
  claim if result {
    any spine in shelf {
      spine.counted_number().fills(issue.number)
        and (not spine.is_in_place() or -365 < spine.printed.date.days_until(issue.date) < 365)
    }
  }

  shelf.any(spine => {
    number = spine.counted_number()
    is_misdated = match spine.standing {
      :stray => number.volume is not none and issue.number.volume is not none
      :misdated(home) => home.has(issue.date)
      :in_sequence | :misprint(_) => false
    }

    number.fills(issue.number)
      and (is_misdated or spine.printed.date.days_until(issue.date).abs() <= same_issue_days)
  })
}

// Whether the spine would keep a ghost with any of the issue's numbers off the wanted list.
pub fn fills_any_of(spine: Spine, issue: Issue) -> Bool {
  counted = spine.counted_number()
  if not counted.meets(issue.number) { return false }
  shared = Number.single(issue.number.volume, max(counted.first, issue.number.first))
  is_shelved(Issue { ..issue, number: shared }, [spine])
}

fn ghosts_for(
  skipped: [Number],
  before: Spine,
  after: Spine,
  room: Room,
  shelf: [Spine],
) -> List<Ghost> {
  claim result.size == min(skipped.size, room.most)
  claim every at in 0..result.size { result[at].issue.number == skipped[at] }

  dues = date_losses(skipped, before, after, room, shelf)
  next = after.counted_number()
  List.filled_by(dues.size, at => {
    (due, number) = (dues[at], skipped[at])
    is_before_next =
      number.last < next.first and (number.volume == next.volume or number.volume is none)
    Ghost {
      issue: Issue { date: due.date, number },
      rhythm: due.rhythm,
      evidence: evidence_of(skipped.size > room.most, due.is_open, is_before_next),
      window: (before.printed.date, after.printed.date),
    }
  })
}

table evidence_of(
  has_too_many_numbers: Bool,
  is_date_open: Bool,
  is_before_next: Bool,
) -> Evidence {
  true | _    | _     => :number_unsure
  _    | true | _     => :date_unsure
  _    | _    | false => :volume_end
  _    | _    | _     => :clear
}
