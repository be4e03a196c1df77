// Volunteers don't all copy the whole cover. What one of them leaves out mustn't change what the
// rest of the shelf shows.
import time { Date }
import ./dates { month_name }
import ./fixtures { issues_in }
import ./papers { day_after, day_of }
import ./rhythm { Rhythm }
import ./run { survey }

type Fate = kept | lost | vague
type Fates = List<Fate> where it.size <= 70

// The fates follow a whole volume, and a few sound copies follow them.
fn with_sound_ends(fates: [Fate], rhythm: Rhythm) -> List<Fate> {
  List.filled(rhythm.per_year + 1, Fate.kept) + fates + List.filled(3, Fate.kept)
}

test "copies that leave out their day stand in order, and just the lost issues are wanted" (
  rhythm: Rhythm,
  runs_on: Bool,
  fates: Fates,
) {
  start = day_of(1920, 1, 10)
  var lines = List<Text>(), lost = List<(Int, Date)>()
  for at, fate in with_sound_ends(fates[..min(fates.size, 2 * rhythm.per_year)], rhythm) {
    (day, volume) = (day_after(start, at, rhythm), at / rhythm.per_year + 1)
    number = 1 + if runs_on { at } else { at % rhythm.per_year }
    match fate {
      :kept => lines.push("{day}, {volume}, {number}")
      :vague => lines.push("{month_name(day.month - 1)} {day.year}, {volume}, {number}")
      :lost => lost.push((number, day))
    }
  }

  copies = issues_in(lines)
  run = survey(copies.reversed())
  expect run.spines.map(it => it.printed) == copies

  // Months alone don't tell a fortnightly with losses from a monthly with misprints.
  are_vague = copies.map(it => it.date.precision == :month)
  are_side_by_side =
    List.filled_by(copies.size - 1, at => are_vague[at] and are_vague[at + 1]).has(true)
  if rhythm == :fortnightly and not lost.is_empty() and are_side_by_side { return }

  expect run.spines.all(it => it.standing == :in_sequence and it.rhythm == rhythm)
  expect not run.gaps.any(gap => gap.is_mistake() or gap.is_pause())
  expect run.ghosts().map(it => it.issue.number.first) == lost.map(it => it.0)

  // A neighbor's day is enough to tell a lost issue's month.
  var found = 0
  for gap in run.gaps {
    has_day = [gap.before, gap.after].any(it => it.printed.date.precision == :day)
    for ghost in gap.ghosts {
      expect not has_day or ghost.issue.date.first <= lost[found].1 <= ghost.issue.date.last
      found += 1
    }
  }
}

type MonthOfYear = Int where 1 <= it <= 12

test "copies that leave out their volume change no finding, whenever the paper's year begins" (
  rhythm: Rhythm,
  opening_month: MonthOfYear,
  has_volumes: Bool,
  fates: Fates,
) {
  fates_in_turn = List.filled(rhythm.per_year, Fate.kept)
    + with_sound_ends(fates[..min(fates.size, 2 * rhythm.per_year - 1)], rhythm)

  // Without volumes, a whole year's loss skips no number, which makes it a pause.
  stretches = fates_in_turn.chunks_by(fate => fate == :lost)
  if stretches.any(it => it[0] == :lost and it.size >= rhythm.per_year) { return }

  var lines = List<Text>(), lost = List<Int>()
  for at, fate in fates_in_turn {
    (year, place) = (at / rhythm.per_year, at % rhythm.per_year)
    day = day_after(day_of(1920 + year, opening_month, 2), place, rhythm)
    volume = if has_volumes and fate != :vague { "{year + 1}" } else { "" }
    if fate == :lost { lost.push(place + 1) } else { lines.push("{day}, {volume}, {place + 1}") }
  }

  run = survey(issues_in(lines))
  expect run.spines.all(it => it.standing == :in_sequence and it.rhythm == rhythm)
  expect not run.gaps.any(gap => gap.is_mistake() or gap.is_pause())
  expect run.ghosts().map(it => it.issue.number.first) == lost
}
