// What the numbers say about the space between two issues.
import ./numbers { Number }
import ./rhythm { Rhythm }
import ./room { Room, rounded }
import ./spines { Spine }
import ./volumes { Habit }

pub type Step = unbroken | skips | skips_volume | repeats | goes_back

// `skipped` may stop once it has more numbers than the dates have room for.
pub data Numbering { step: Step, skipped: List<Number> = [] }

// Vol. 3, No. 6 and Vol. 4, No. 7 may have a volume's worth of losses between them, but only if the
// paper's numbers ever begin again, a volume can reach No. 7, and there's room for Nos. 1 to 6. A
// number over 53 is out of reach, unless a volume of more than a year `has_reached` it.
pub spec fn runs_into_next_volume(
  from: Number,
  to: Number,
  room: Room,
  restarts: Bool,
  has_reached: Bool,
) -> Bool {
  is_next = if from.volume is some(earlier) and to.volume is some(later) { later == earlier + 1 }
  to.first == from.last + 1
    and (not restarts
      or (to.first > 53 and not has_reached)
      or (is_next and room.most < to.first - 1))
}

pub fn numbering_between(before: Spine, after: Spine, room: Room, habit: Habit) -> Numbering {
  spec earlier = before.counted_number()
  spec later = after.counted_number()
  claim if result.step == :unbroken { result.skipped.is_empty() }
  claim if earlier.volume is not none and earlier.volume == later.volume {
    result.skipped.size == max(min(later.first - earlier.last - 1, room.most + 1), 0)
      and every at, number in result.skipped {
        number.volume == earlier.volume and number.first == number.last == earlier.last + 1 + at
      }
  }

  claim if runs_into_next_volume(
    earlier,
    later,
    room,
    habit.restarts,
    later.first <= habit.longest,
  ) {
    result.skipped.is_empty() or room.most == 0
  }

  (from, to) = (before.counted_number(), after.counted_number())
  turns = before.counted().volumes_until(after.counted())
  if turns == 0 or from.is_followed_by(to) { return counting_on(from, to, room) }
  if turns < 0 { return Numbering { step: :goes_back } }

  // Years aren't printed numbers, so a paper without volumes can't skip one.
  has_volumes = from.volume is not none and to.volume is not none
  volumes_between = if has_volumes { turns - 1 } else { 0 }

  // The silence is too short for a new volume to have counted up to the next number.
  if to.first == from.last + 1 and volumes_between == 0 and 0 < room.most < from.last {
    return Numbering { step: :unbroken }
  }

  turn = Turn {
    from,
    to,
    month: before.nearest(0).date.last_month(),
    room: before.room_by(before.rhythm, after),
    rhythm: before.rhythm,
    opening_rhythm: before.rhythm,
    habit,
    volumes_between,
  }

  if turn.runs_on(after.rhythm) {
    counting_on(from, to, room)
  } else {
    turn.numbering(after.rhythm)
  }
}

fn counting_on(from: Number, to: Number, room: Room) -> Numbering {
  if to.first == from.last + 1 { return Numbering { step: :unbroken } }
  if to.last < from.first { return Numbering { step: :goes_back } }
  if to.first <= from.last { return Numbering { step: :repeats } }

  // If the numbers run on into a new volume, nothing says which volume the lost ones were in.
  volume = if from.volume == to.volume { from.volume } else { none }
  count = min(to.first - from.last - 1, room.most + 1)
  Numbering { step: :skips, skipped: numbers_from(volume, from.last + 1, count) }
}

fn numbers_from(volume: Int?, first: Int, count: Int) -> List<Number> {
  List.filled_by(count, at => Number.single(volume, first + at))
}

// The passage from one volume into a later one. `month` is that of `from`, and `room` and `rhythm`
// go by its volume. The new volume's lost numbers are taken to have come out in `opening_rhythm`.
type Turn {
  from: Number,
  to: Number,
  month: Int,
  room: Room,
  rhythm: Rhythm,
  opening_rhythm: Rhythm,
  habit: Habit,
  volumes_between: Int,
}

// Whether the numbers carry on across volumes, as from Vol. 3, No. 36 to Vol. 4, No. 37.
fn Turn.runs_on(self, later_rhythm: Rhythm) -> Bool {
  are_within_a_year =
    @from.last <= @rhythm.most_per_year() and @to.first <= later_rhythm.most_per_year()
  if @habit.restarts and are_within_a_year { return false }
  if @to.first > @rhythm.most_per_year() { return not @opens_long_volume() }
  if @to.first <= @from.last or @habit.restarts { return false }
  fills_year =
    @length_to_fill(@room.out_of_season()) <= @rhythm.per_year <= @length_to_fill(@room.most)
  @to.first == @from.last + 1 or not fills_year
}

// Whether the new volume has counted up from No. 1 for more than a year. The dates need room for
// that, and either a volume nearby got as far, or the numbers go back and the room is just enough.
fn Turn.opens_long_volume(self) -> Bool {
  just_fits = @volumes_between == 0 and @to.first <= @from.last and @room.least <= @opening()
  @habit.restarts
    and @from.volume is not none
    and @to.volume is not none
    and @opening() <= @room.most
    and (@to.first <= @habit.longest or just_fits)
}

// Lists the end of the old volume, any whole volumes, and the start of the new one.
fn Turn.numbering(self, later_rhythm: Rhythm) -> Numbering {
  // If the rhythm changes here, the new volume may have begun on time by either one.
  changed = Turn { ..self, opening_rhythm: later_rhythm }
  closing = max(max(@old_length(), changed.old_length()) - @from.last, 0)
  var skipped = numbers_from(@from.volume, @from.last + 1, closing)
  whole = @whole_length(closing)
  if whole > 0 and @from.volume is some(volume) {
    for later in 1..=@volumes_between { skipped.append(numbers_from(volume + later, 1, whole)) }
  }

  skipped.append(numbers_from(@to.volume, 1, @opening()))
  if @volumes_between > 0 and whole == 0 { return Numbering { step: :skips_volume, skipped } }
  Numbering { step: if skipped.is_empty() { :unbroken } else { :skips }, skipped }
}

// How many numbers the new volume is missing at its start.
fn Turn.opening(self) -> Int { max(@to.first - 1, 0) }

// How long the volumes would have to be for this many issues to be missing.
fn Turn.length_to_fill(self, count: Int) -> Int {
  opening_room = rounded(@opening() * @rhythm.per_year, @opening_rhythm.per_year)
  (count - opening_room + @from.last) / (@volumes_between + 1)
}

// The longest that the dates let the old volume be. No number is seen to be skipped at its end, so
// it only takes months from a season cover to reach one in which other volumes have ended.
fn Turn.length_by_dates(self) -> Int {
  reachable = @habit.last_months
    .map(month => @from.last + (month - @month).floor_mod(12))
    .filter(length => length <= @length_to_fill(@room.most))
  max(@length_to_fill(@room.out_of_season()), reachable.max() else 0)
}

// No cover says that it's the last of its volume, so a later number needs evidence. The new volume
// has to have begun on time, or else the old one was cut short by a pause. And the volumes nearby
// have to run longer, unless they say little and the numbering is broken here anyway.
fn Turn.old_length(self) -> Int {
  longest = max(@habit.length, @rhythm.most_per_year())
  at_least = @length_to_fill(@room.least)
  if at_least > longest { return @from.last }
  by_dates = @length_by_dates()
  is_broken = @opening() > 0 or @volumes_between > 0
  if is_broken and not @habit.is_settled { return min(by_dates, max(at_least, @rhythm.per_year)) }
  is_early = by_dates + @rhythm.slack < @habit.length
  if is_early { @from.last } else { min(by_dates, @habit.length) }
}

// The length of each volume that's missing altogether. It's 0 if there wasn't time for over half of
// one, since then it was only the volume's number that was skipped.
fn Turn.whole_length(self, closing: Int) -> Int {
  if @volumes_between == 0 { return 0 }
  usual = if @habit.is_settled { @habit.length } else { max(@habit.longest, @rhythm.per_year) }
  length = min(usual, (@room.most - @opening() - closing) / @volumes_between)
  if length * 2 > usual { length } else { 0 }
}
