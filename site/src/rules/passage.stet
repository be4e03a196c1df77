// Dates the issues that are lost where one volume gives way to a later one.
import ./dates { CoverDate }
import ./issues { Issue }
import ./numbers { Number }
import ./rhythm { Rhythm }
import ./room { Room, date_in_step, rounded, undated_numbers }
import ./spines { Spine }

// The first `closing` of the `skipped` numbers end the old volume, the next `whole` are of volumes
// that are lost altogether, and the rest open the new one. The dates have room for `pause` more.
pub type Passage {
  before: Spine,
  after: Spine,
  skipped: [Number],
  closing: Int,
  whole: Int,
  pause: Int,
}

// It's none if the numbers run on, or the dates haven't room for them.
pub fn Passage.between(before: Spine, after: Spine, skipped: [Number], room: Room) -> Passage? {
  earlier = skipped.size - max(after.counted_number().first - 1, 0)
  if earlier < 0 or skipped.size > room.most { return none }
  closing = skipped[..earlier].count(it => it.volume == before.counted_number().volume)
  pause = max(room.least - skipped.size, 0)
  Passage { before, after, skipped, closing, whole: earlier - closing, pause }
}

fn Passage.turns(self) -> Int { @before.counted().volumes_until(@after.counted()) }

// Where a new volume comes with a new rhythm or after a break, the old one's lost issues are
// counted on in its rhythm, and the new one's are counted back in its own. It's none if those dates
// don't fit.
pub fn Passage.counted_dates(self, shelf: [Spine]) -> List<(CoverDate, Rhythm)>? {
  keeps_rhythm = @before.rhythm == @after.rhythm
  if keeps_rhythm and not @is_break_between_volumes(shelf) { return none }

  (from, to) = (@before.widest(), @after.widest())
  var due = List<(CoverDate, Rhythm)>(), latest = from.date.first
  for place, number in @skipped {
    (cover, rhythm, steps) = if place < @closing + @whole {
      // Each turn of a volume has an equal share of the pause.
      turned = @before.counted().volumes_until(Issue { ..@before.printed, number })
      paused = if keeps_rhythm { rounded(@pause * turned, @turns()) } else { 0 }
      (from.date, @before.rhythm, place + 1 + numbers_after_date(@before) + paused)
    } else {
      (to.date, @after.rhythm, place - @skipped.size)
    }

    date = try date_in_step(cover, rhythm, steps)
    if not (latest < date.first < to.date.first) { return none }
    latest = date.first
    due.push((date, rhythm))
  }

  due
}

// Beside a pause, only a volume's last numbers have a settled date, once they've been counted on.
pub fn Passage.leaves_date_open(self, place: Int, is_counted: Bool) -> Bool {
  if place < @closing { return @pause > 0 and not is_counted }
  if place >= @closing + @whole { return @pause > 0 }

  // Whole volumes have to fill the time in the earlier rhythm, but for a full year's odd week.
  rhythm = @before.rhythm
  are_full = @skipped[@closing + @whole - 1].last >= rhythm.per_year
  slack = if are_full { rhythm.slack * @turns() } else { 0 }
  @before.room_by(rhythm, @after).least > @skipped.size + slack
}

// Whether the pause is the paper's break between volumes, after which each still began on time.
fn Passage.is_break_between_volumes(self, shelf: [Spine]) -> Bool {
  if @pause == 0 or @turns() <= 0 { return false }

  // A volume's last numbers are only wanted if the next began on time.
  if @closing > 0 {
    return not usually_pauses_between(@before, @skipped[@closing - 1], shelf)
  }

  rhythm = @before.rhythm
  @before.counted_number().last + @pause / @turns() <= rhythm.per_year + rhythm.slack
}

// Whether the nearest volume that has both this issue's number and the later one paused between
// them, as a paper does whose summer break falls within its volumes.
fn usually_pauses_between(before: Spine, later: Number, shelf: [Spine]) -> Bool {
  alike = shelf.filter(it => it.standing == :in_sequence and it.rhythm == before.rhythm)
  starts = alike.filter(it => it.printed.number.last == before.counted_number().last)
  pairs = alike.filter(it => it.printed.number.last == later.last).filter_map(end => {
    some((try starts.first_where(it => it.printed.volumes_until(end.printed) == 0), end))
  })

  (start, end) = pairs.min_by(it => it.1.printed.months_from(before.printed)) else return false
  start.room_until(end).least >= end.printed.number.first - start.printed.number.last
}

// A double that gives one month takes the next ones too, unless those before it were left for it.
fn numbers_after_date(spine: Spine) -> Int {
  issue = spine.widest()
  months = issue.number.width() * spine.rhythm.months
  is_dated_last = months > 0 and spine.follows == issue.date.last_month() - months
  if is_dated_last { 0 } else { undated_numbers(issue, spine.rhythm) }
}
