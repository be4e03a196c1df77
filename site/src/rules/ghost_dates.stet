// Dates the issues that are lost between two neighbors. One rule dates all those of a gap:
// `counted_by_volume` if it applies, and otherwise `fitted_between`.
import ./dates { CoverDate, season_start }
import ./issues { Issue }
import ./numbers { Number }
import ./rhythm { Rhythm }
import ./room { Room, periods_covered, rounded, undated_numbers }
import ./spines { Spine }

// Where a lost issue is drawn, and in which rhythm. If it `is_open`, all that's known is that it
// came out between the two neighbors.
pub data Due { date: CoverDate, rhythm: Rhythm, is_open: Bool }

// Dates as many of the `skipped` numbers as there's room for.
pub fn date_losses(
  skipped: [Number],
  before: Spine,
  after: Spine,
  room: Room,
  shelf: [Spine],
) -> List<Due> {
  claim result.size == min(skipped.size, room.most)

  if skipped.is_empty() { return [] }
  loss = Loss(skipped, before, after, room)
  dues = loss.counted_by_volume(shelf) else loss.fitted_between(shelf)
  dues.map(due => Due { ..due, date: like_nearest_winter(due.date, shelf) })
}

// If the loss `reaches_number_one` of the later issue's volume, the first `closing` of the numbers
// end the old volume, the next `whole` are of volumes that are lost altogether, and the rest open
// the new one. Otherwise both counts are 0.
type Loss {
  skipped: [Number],
  before: Spine,
  after: Spine,
  room: Room,
  reaches_number_one: Bool = false,
  closing: Int = 0,
  whole: Int = 0,
}

fn Loss.new(skipped: [Number], before: Spine, after: Spine, room: Room) -> Loss {
  earlier = skipped.size - max(after.counted_number().first - 1, 0)
  if earlier < 0 or skipped.size > room.most { return Loss { skipped, before, after, room } }
  closing = skipped[..earlier].count(it => it.volume == before.counted_number().volume)
  Loss { skipped, before, after, room, reaches_number_one: true, closing, whole: earlier - closing }
}

// How many more issues were due than the numbers skip.
fn Loss.pause(self) -> Int { max(@room.least - @skipped.size, 0) }

fn Loss.turns(self) -> Int { @before.counted().volumes_until(@after.counted()) }

// Nothing says which of the lost issues came before a pause, and which after.
fn Loss.leaves_open(self, place: Int) -> Bool {
  is_of_whole_volume = @closing <= place < @closing + @whole
  if is_of_whole_volume { not @whole_volumes_fill_the_time() } else { @pause() > 0 }
}

// This goes by the earlier rhythm, and a full year may have an odd week to spare.
fn Loss.whole_volumes_fill_the_time(self) -> Bool {
  rhythm = @before.rhythm
  are_full = @skipped[@closing + @whole - 1].last >= rhythm.per_year
  slack = if are_full { rhythm.slack * @turns() } else { 0 }
  @before.room_by(rhythm, @after).least <= @skipped.size + slack
}

// The first rule, for a new volume that comes with a new rhythm or after a break. The old one's
// lost issues are counted on in its rhythm, and the new one's are counted back in its own. It's
// none for any other loss, or if those dates don't fit.
fn Loss.counted_by_volume(self, shelf: [Spine]) -> List<Due>? {
  if not @reaches_number_one { return none }
  keeps_rhythm = @before.rhythm == @after.rhythm
  if keeps_rhythm and not @is_break_between_volumes(shelf) { return none }

  (from, to) = (@before.widest(), @after.widest())
  var dues = List<Due>(), latest = from.date.first
  for place, number in @skipped {
    (cover, rhythm, steps) = if place < @closing + @whole {
      // Each turn of a volume has an equal share of the pause.
      turned = @before.counted().volumes_until(Issue { ..@before.printed, number })
      paused = if keeps_rhythm { rounded(@pause() * turned, @turns()) } else { 0 }
      (from.date, @before.rhythm, place + 1 + numbers_after_date(@before) + paused)
    } else {
      (to.date, @after.rhythm, place - @skipped.size)
    }

    date = try date_in_step(cover, rhythm, steps)
    if not (latest < date.first < to.date.first) { return none }
    latest = date.first

    // The old volume's last numbers follow straight on, so a pause leaves no doubt about them.
    dues.push(Due { date, rhythm, is_open: place >= @closing and @leaves_open(place) })
  }

  dues
}

// Whether the pause is the paper's break between volumes, after which each still began on time.
fn Loss.is_break_between_volumes(self, shelf: [Spine]) -> Bool {
  if @pause() == 0 or @turns() <= 0 { return false }

  // A volume's last numbers are only wanted if the next began on time.
  if @closing > 0 {
    return not usually_pauses_between(@before, @skipped[@closing - 1], shelf)
  }

  rhythm = @before.rhythm
  @before.counted_number().last + @pause() / @turns() <= rhythm.most_per_year()
}

// Whether the nearest volume that has both this issue's number and the later one paused between
// them, as a paper does whose summer break falls within its volumes.
fn usually_pauses_between(before: Spine, later: Number, shelf: [Spine]) -> Bool {
  alike = shelf.filter(it => it.standing == :in_sequence and it.rhythm == before.rhythm)
  starts = alike.filter(it => it.printed.number.last == before.counted_number().last)
  pairs = alike.filter(it => it.printed.number.last == later.last).filter_map(end => {
    some((try starts.first_where(it => it.printed.volumes_until(end.printed) == 0), end))
  })

  (start, end) = pairs.min_by(it => it.1.printed.months_from(before.printed)) else return false
  start.room_until(end).least >= end.printed.number.first - start.printed.number.last
}

// A double that gives one month takes the next ones too, unless those before it were left for it.
fn numbers_after_date(spine: Spine) -> Int {
  issue = spine.widest()
  months = issue.number.width() * spine.rhythm.months
  is_dated_last = months > 0 and spine.follows == issue.date.last_month() - months
  if is_dated_last { 0 } else { undated_numbers(issue, spine.rhythm) }
}

// The date of the issue that's this many after the cover's last, or before its first if negative.
fn date_in_step(cover: CoverDate, rhythm: Rhythm, steps: Int) -> CoverDate? {
  date = cover.on_schedule()
  if rhythm.months == 0 {
    if date.precision != :day { return none }
    return CoverDate.on(try date.first.plus_days(steps * rhythm.days))
  }

  covered = if steps > 0 { periods_covered(date, rhythm) - 1 } else { 0 }
  month = date.month() + (covered + steps) * rhythm.months
  if not date.is_season() { return CoverDate.over(month, month, :month) }
  CoverDate.over(season_start(month), season_start(month), :season)
}

// The second rule, for any other loss. Its issues are counted back from the later neighbor in the
// earlier one's rhythm, or spread evenly if the paper also paused.
fn Loss.fitted_between(self, shelf: [Spine]) -> List<Due> {
  (count, rhythm) = (min(@skipped.size, @room.most), @before.rhythm)

  // If there's room to spare, a double issue after the gap is dated by its second month, and has
  // taken up the one before as well.
  doubled = undated_numbers(@before.widest(), rhythm)
  spare = max(@room.out_of_season() - count - doubled, 0)
  places = count + min(undated_numbers(@after.widest(), rhythm), spare)

  // A season cover gives up no more of its months than the ghosts need.
  resumed = @usual_resumption(shelf) else @after.widest().date.month()
  from = @before.nearest(resumed - places - 1).date
  to = @after.nearest(from.last_month() + doubled + places + 1).date
  List.filled_by(count, place => Due {
    date: date_between(from, to, rhythm, place, places, @pause() > 0),
    rhythm,
    is_open: @leaves_open(place),
  })
}

// Between two season covers, either could give up its months. So the last ghost keeps the month
// that its number has in the nearest volume, and this is the month after that.
fn Loss.usual_resumption(self, shelf: [Spine]) -> Int? {
  if @before.season() is none { return none }
  season = try @after.season()
  last = try @skipped.last()
  model = try shelf
    .filter(
      it => it.standing == :in_sequence
        and it.rhythm == :monthly
        and not it.printed.date.is_season()
    )
    .map(it => it.printed)
    .filter(it => it.number.last == last.last)
    .min_by(it => it.months_from(@after.printed))
  month = season.from + (model.date.last_month() + 1 - season.from).floor_mod(12)
  if season.has_month(month) { month } else { none }
}

// The likely date of one of `count` issues lost between two dates, where `place` counts from 0.
fn date_between(
  before: CoverDate,
  after: CoverDate,
  rhythm: Rhythm,
  place: Int,
  count: Int,
  is_spread: Bool,
) -> CoverDate {
  (from, to) = (before.on_schedule(), after.on_schedule())
  if rhythm.months == 0 and from.precision == :day and to.precision == :day {
    return days_after(to, -steps_back(from.days_until(to), rhythm.days, place, count, is_spread))
  }

  // If only one of the two gives its day, the weeks are counted from that.
  fits = from.first.plus_days(rhythm.days * count) is some(last)
    and CoverDate.on(last).month() <= to.month()
  if rhythm.months == 0 and not is_spread and fits {
    if from.precision == :day { return days_after(from, rhythm.days * (place + 1)) }
    if to.precision == :day { return days_after(to, -rhythm.days * (count - place)) }
  }

  is_even = is_spread or rhythm.months == 0
  is_seasonal = from.is_season() and to.is_season()
  start = if is_seasonal { from.last_month() } else { from.month() }
  month = to.month() - steps_back(to.month() - start, rhythm.months, place, count, is_even)
  date = if is_seasonal {
    season = season_start(month)
    CoverDate.over(season, season, :season)
  } else {
    CoverDate.over(month, month, :month)
  }

  date else panic("it lies between two dates")
}

fn days_after(date: CoverDate, days: Int) -> CoverDate {
  CoverDate.on(date.first.plus_days(days) else panic("it lies between two dates"))
}

fn steps_back(distance: Int, period: Int, place: Int, count: Int, is_spread: Bool) -> Int {
  evenly = rounded(distance * (count - place), count + 1)
  if is_spread { evenly } else { min(evenly, period * (count - place)) }
}

// A lost winter opens the next year if the nearest one on the shelf opens its own.
fn like_nearest_winter(due: CoverDate, shelf: [Spine]) -> CoverDate {
  if not due.is_winter() { return due }
  nearest = shelf
    .map(spine => spine.printed.date)
    .filter(date => date.is_winter())
    .min_by(date => (date.month() - due.month()).abs())
  if nearest?.first.month != 1 { return due }
  CoverDate.over(due.month() + 1, due.month() + 1, :season) else panic("it lies between two dates")
}
