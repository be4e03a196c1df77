// Learns the paper's habits: how long its volumes ran, and whether each began again at No. 1.
import ./dates { CoverDate }
import ./issues { only_rise }
import ./rhythm { Rhythm }
import ./spines { Spine, could_lead_to }

// The last issue that the shelf has of a volume. It `is_final` if the next volume follows too soon
// for there to have been another, and `is_long` if it's seen to count on past a year's worth.
pub data VolumeEnd {
  date: CoverDate,
  rhythm: Rhythm,
  number: Int,
  is_final: Bool,
  is_long: Bool,
  then_restarts: Bool,
}

// `length` is 0 if nothing is known. Unless it `is_settled`, volumes may well have been longer.
// Volumes of that length were seen to end in the `last_months`. `longest` is the highest number of
// any that lasted more than a year, and 0 if none did.
pub data Habit {
  length: Int,
  is_settled: Bool,
  restarts: Bool,
  last_months: List<Int>,
  longest: Int = 0,
}

// Whether one volume has both a number that a year could reach, and one at least this high.
pub spec fn counts_up_to(number: Int, shelf: [Spine]) -> Bool {
  any early in shelf {
    any late in shelf {
      (from, to) = (early.counted_number(), late.counted_number())
      from.volume is not none
        and from.volume == to.volume
        and from.first <= 53
        and to.last >= number
    }
  }
}

// Habits change with editors, so only this many volumes on each side count.
const nearby_volumes = 6

pub fn volume_ends(spines: [Spine]) -> List<VolumeEnd> {
  claim if only_rise(spines.map(spine => spine.counted())) {
    every end in result { not end.then_restarts }
  }

  claim every end in result {
    if end.is_long { counts_up_to(end.number, spines) }
  }

  var ends = List<VolumeEnd>(), opened = 0
  for at, spine in spines {
    issue = spine.counted()
    var is_final = false, then_restarts = false, rhythm = spine.rhythm
    if spines.get(at + 1) is some(next) {
      turns = issue.volumes_until(next.counted())
      if turns == 0 { continue }
      rhythm = spine.rhythm_until(next)
      next_number = next.counted().number.first
      then_restarts = turns > 0 and next_number <= issue.number.last
      is_final = turns == 1 and then_restarts and spine.room_until(next).most < next_number
    }

    ends.push(VolumeEnd {
      date: issue.date,
      rhythm,
      number: issue.number.last,
      is_final,
      is_long: outlasts_a_year(spines[opened], spine),
      then_restarts,
    })

    opened = at + 1
  }

  ends
}

// Whether a volume goes from its first year's numbers to later ones, in step with the dates. One
// whose numbers run on from the volume before begins higher.
fn outlasts_a_year(first: Spine, last: Spine) -> Bool {
  (from, to) = (first.counted_number(), last.counted_number())
  from.volume is not none
    and from.volume == to.volume
    and first.rhythm == last.rhythm
    and from.first <= last.rhythm.most_per_year() < to.first
    and could_lead_to(first, last)
}

pub fn habit_near(spine: Spine, ends: [VolumeEnd]) -> Habit {
  claim if result.restarts { ends.any(end => end.then_restarts) }
  claim result.longest == 0 or ends.any(end => end.is_long and end.number == result.longest)

  year = spine.printed.date.first.year
  alike = ends.filter(end => end.rhythm == spine.rhythm)
  here = alike.count(end => end.date.first.year < year)
  nearby = alike[max(here - nearby_volumes, 0)..min(here + nearby_volumes + 1, alike.size)]
  (length, is_settled) = match repeated_length(alike, here) {
    some(repeated) => (repeated, true)
    none => usual_length(nearby, spine.rhythm)
  }

  last_months =
    nearby.filter(end => end.number == length).map(end => end.date.on_schedule().last_month())
  longest = nearby.filter(end => end.is_long).map(end => end.number).max() else 0
  Habit { length, is_settled, restarts: nearby.any(end => end.then_restarts), last_months, longest }
}

// Returns the length, and whether it's settled.
fn usual_length(nearby: [VolumeEnd], rhythm: Rhythm) -> (Int, Bool) {
  if most_common(nearby.filter(end => end.is_final).map(end => end.number)) is some(length) {
    return (length, true)
  }

  // Losses make a volume look short, so the longest is believed, unless it's likely a misprint.
  highest = nearby.map(end => end.number)
  believable = nearby.filter(
    end => end.number <= rhythm.per_year
      or end.is_long
      or highest.count(it => it == end.number) >= 2
  )
  length = believable.map(end => end.number).max() else 0
  is_settled = highest.count(it => it == length) >= 2 and highest.max() == length
  (length, is_settled)
}

// Three volumes in a row that stop at one number show a yearly break, and not three like losses.
fn repeated_length(ends: [VolumeEnd], here: Int) -> Int? {
  for first in max(here - 2, 0)..min(here + 1, ends.size - 2) {
    length = ends[first].number
    if ends[first..first + 3].all(end => end.number == length and end.then_restarts) {
      return length
    }
  }

  none
}

// A tie goes to the larger.
fn most_common(numbers: [Int]) -> Int? {
  numbers.max_by(number => (numbers.count(it => it == number), number))
}
