// The whole run of the paper, as far as it can be worked out from the copies.
import ./counting { are_its_repeats, find_repeats, is_spare }
import ./gaps {
  Gap, Ghost, accounts_for_skipped, are_of_one_volume, is_broken_in_print, is_shelved,
  is_unbroken_in_print,
}
import ./issues {
  Issue, Pile, are_numbered_in_order, distinct, in_order, is_duplicate, only_rise, stands_for,
}
import ./numbering { runs_into_next_volume }
import ./rhythm { Rhythm, infer_rhythms }
import ./spines { Spine, line_up }
import ./volumes { counts_up_to, habit_near, volume_ends }

// `gaps` has only those with something to report. Without `has_rhythm`, the spines' is a guess.
// `repeats` has, for each spine, those of its numbers that are counted with another.
pub type Run {
  pub readonly spines: List<Spine>,
  pub readonly repeats: List<List<Int>>,
  pub readonly gaps: List<Gap>,
  pub readonly has_rhythm: Bool,
}
  // A flagged second copy adds nothing.
  claim @repeats.size == @spines.size
  claim every at, spine in @spines {
    number = spine.printed.number
    if is_spare(spine, @spines) { @repeats[at].size == number.last - number.first + 1 }
  }

// `gaps` are all those among the spines, and `copies` are what the spines stand for.
pub fn Run.new(spines: [Spine], gaps: [Gap], copies: [Issue], has_rhythm: Bool) -> Run {
  proved require every spine in spines { copies.has(spine.printed) }

  findings = gaps.filter(gap => gap.is_finding())
  Run { spines, repeats: find_repeats(spines, copies), gaps: findings, has_rhythm }
}

// A stretch with one rhythm, from one month's index through another's.
pub data Era { rhythm: Rhythm, from: Int, to: Int }

pub fn survey(copies: [Issue]) -> Run {
  // Every copy is on the shelf, and every spine has the date and numbers of a copy.
  claim every held in copies {
    result.spines.any(spine => Pile(spine.printed, copies).has(held))
  }

  claim every held in copies {
    any spine in result.spines { stands_for(spine.printed, held, copies) }
  }

  claim every spine in result.spines { copies.has(spine.printed) }

  // A duplicate fills nothing extra.
  claim every at, spine in result.spines {
    every elsewhere, other in result.spines {
      at == elsewhere or not is_duplicate(spine.printed, other.printed)
    }
  }

  // A number that a double fills counts once, and none is left out unless another spine has it.
  claim every at, repeats in result.repeats { are_its_repeats(repeats, result.spines, copies, at) }

  // Nobody is asked for an issue that the society already has.
  claim every gap in result.gaps {
    every ghost in gap.ghosts { not is_shelved(ghost.issue, result.spines) }
  }

  // A gap's two issues are neighbors, but for any between them whose date is in doubt.
  spec neighbors = result.spines.filter(spine => spine.is_in_place())
  claim every gap in result.gaps {
    any at in 1..neighbors.size { gap.joins(neighbors[at - 1], neighbors[at]) }
  }

  // No issue is passed over on a shelf whose numbers are all in order.
  claim if are_numbered_in_order(result.spines.map(spine => spine.printed)) {
    every spine in result.spines { spine.is_in_place() }
  }

  // Every gap is looked at, and is reported once if it has a pause, a mistake or a ghost.
  claim result.gaps == gaps_among(result.spines).filter(gap => gap.is_finding())
  claim every gap in result.gaps { gap.wants_just_the_skipped(result.spines) }

  // No number that's skipped within a volume is passed over in silence.
  claim every at in 1..neighbors.size {
    is_answered(neighbors[at - 1], neighbors[at], result.gaps, result.spines)
  }

  // Printed numbers that follow each other add nothing to the wanted list.
  claim every gap in result.gaps {
    if has_unbroken_numbers(gap, result.spines) { gap.ghosts.is_empty() }
  }

  (spines, has_rhythm) = shelve(distinct(copies))
  all_gaps = gaps_among(spines)
  spec gaps = all_gaps.filter(gap => gap.is_finding())
  prove if only_rise(spines.map(spine => spine.printed)) {
    only_rise(spines.map(spine => spine.counted()))
  }

  prove every gap in all_gaps {
    if has_unbroken_numbers(gap, spines) { gap.ghosts.is_empty() }
  }

  spec placed = spines.filter(spine => spine.is_in_place())
  prove every at in 1..placed.size { is_answered(placed[at - 1], placed[at], gaps, spines) } by {
    findings_answer(all_gaps, at - 1, placed[at - 1], placed[at], spines)
  }

  Run(spines, all_gaps, copies, has_rhythm)
}

// Returns a spine for each of the issues, in order, and whether their covers show a rhythm.
pub fn shelve(issues: [Issue]) -> (List<Spine>, Bool) {
  ordered = in_order(issues)
  rhythms = infer_rhythms(ordered)

  // The slowest rhythm is the safest guess, since it leaves the least room for ghosts.
  spines = line_up(ordered, rhythms else List.filled(ordered.size, Rhythm.quarterly))
  (spines, rhythms is not none)
}

// This goes by the covers, and not by what the gap calls unbroken.
spec fn has_unbroken_numbers(gap: Gap, shelf: [Spine]) -> Bool {
  (before, after) = (gap.before.printed, gap.after.printed)
  is_believed = gap.before.standing == :in_sequence and gap.after.standing == :in_sequence
  has_reached = counts_up_to(after.number.first, shelf)
  is_unbroken_in_print(before, after, shelf)
    or (after.number.first == before.number.last + 1
      and only_rise(shelf.map(spine => spine.printed)))
    or (is_believed
      and runs_into_next_volume(before.number, after.number, gap.room, true, has_reached))
}

// What's skipped between two issues of a volume is wanted, on the shelf, or reported as a mistake.
spec fn is_answered(before: Spine, after: Spine, findings: [Gap], shelf: [Spine]) -> Bool {
  if are_of_one_volume(before, after) and is_broken_in_print(before, after) {
    accounts_for_skipped(before, after, [], shelf) or any gap in findings {
      gap.joins(before, after)
        and (gap.is_mistake() or accounts_for_skipped(before, after, gap.ghosts, shelf))
    }
  }
}

// A gap that isn't reported has no ghosts, so whatever it skips is on the shelf.
proof fn findings_answer(gaps: [Gap], at: Int, before: Spine, after: Spine, shelf: [Spine]) {
  require 0 <= at < gaps.size
  require gaps[at].joins(before, after) and gaps[at].wants_just_the_skipped(shelf)
  claim is_answered(before, after, gaps.filter(gap => gap.is_finding()), shelf)
}

// Returns the gap between each two neighbors, in order, whether or not it has anything to report.
pub fn gaps_among(spines: [Spine]) -> List<Gap> {
  spec neighbors = spines.filter(spine => spine.is_in_place())
  claim result.size == max(neighbors.size - 1, 0)
  claim every at, gap in result { gap.joins(neighbors[at], neighbors[at + 1]) }
  claim every gap in result { gap.wants_just_the_skipped(spines) }
  claim every gap in result {
    every ghost in gap.ghosts { not is_shelved(ghost.issue, spines) }
  }

  claim every gap in result {
    if is_unbroken_in_print(gap.before.printed, gap.after.printed, spines) {
      gap.numbering.step == :unbroken
    }
  }

  spec restarts = not only_rise(spines.map(spine => spine.counted()))
  claim every gap in result {
    if runs_into_next_volume(
      gap.before.counted_number(),
      gap.after.counted_number(),
      gap.room,
      restarts,
      counts_up_to(gap.after.counted_number().first, spines),
    ) {
      gap.ghosts.is_empty()
    }
  }

  placed = spines.filter(spine => spine.is_in_place())
  places = List.filled_by(spines.size, at => at).filter(at => spines[at].is_in_place())
  ends = volume_ends(placed)
  prove if not restarts { only_rise(placed.map(spine => spine.counted())) }

  var gaps = List<Gap>(), follows: Int? = none
  for at in 1..placed.size {
    before = Spine { ..placed[at - 1], rhythm: placed[at - 1].rhythm_until(placed[at]), follows }
    after = Spine { ..placed[at], precedes: placed.get(at + 1)?.printed.date.month() }
    strays = places[at] - places[at - 1] - 1
    gap = Gap.between(before, after, strays, habit_near(before, ends), spines)
    follows = (gap.ghosts.last()?.issue else before.printed).date.last_month()
    gaps.push(gap)
  }

  gaps
}

// How many issues the spines count as.
pub fn Run.held(self) -> Int {
  claim result
    == range_list(0, @spines.size).sum(at => @spines[at].printed.number.width() - @repeats[at].size)

  List.filled_by(@spines.size, at => @spines[at].printed.number.width() - @repeats[at].size).sum()
}

pub fn Run.ghosts(self) -> List<Ghost> { @gaps.flat_map(gap => gap.ghosts) }

pub fn Run.eras(self) -> List<Era> {
  var eras = List<Era>()
  if not @has_rhythm { return eras }
  for spine in @spines {
    month = spine.printed.date.month()
    if edit eras.last() is some(era) and era.rhythm == spine.rhythm {
      // A season cover may stand after an issue of a later month.
      era.from = min(era.from, month)
      era.to = max(era.to, month)
    } else {
      eras.push(Era { rhythm: spine.rhythm, from: month, to: month })
    }
  }

  eras
}
