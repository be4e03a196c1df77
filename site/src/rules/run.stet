// The whole run of the paper, as far as it can be worked out from the copies.
import ./gaps { Gap, Ghost, is_shelved }
import ./issues { Issue, Pile, distinct, in_order }
import ./rhythm { Rhythm, infer_rhythms }
import ./spines { Spine, line_up }
import ./volumes { habit_near, volume_ends }

// `gaps` has only those with something to report. Without `has_rhythm`, the spines' is a guess.
pub data Run { spines: List<Spine>, gaps: List<Gap>, has_rhythm: Bool }

// A stretch with one rhythm, from one month's index through another's.
pub data Era { rhythm: Rhythm, from: Int, to: Int }

pub fn survey(copies: [Issue]) -> Run {
  // Every copy is on the shelf, and every spine has the date and numbers of a copy.
  claim every held in copies {
    result.spines.any(spine => Pile(spine.printed, copies).has(held))
  }

  claim every spine in result.spines { copies.has(spine.printed) }
  claim every gap in result.gaps {
    every ghost in gap.ghosts { not is_shelved(ghost.issue, result.spines) }
  }

  issues = in_order(distinct(copies))
  rhythms = infer_rhythms(issues)

  // The slowest rhythm is the safest guess, since it leaves the least room for ghosts.
  spines = line_up(issues, rhythms else List.filled(issues.size, Rhythm.quarterly))
  Run { gaps: gaps_among(spines), spines, has_rhythm: rhythms is not none }
}

fn gaps_among(spines: [Spine]) -> List<Gap> {
  claim every gap in result {
    every ghost in gap.ghosts { not is_shelved(ghost.issue, spines) }
  }

  ends = volume_ends(spines.filter(spine => spine.is_in_place()))
  var gaps = List<Gap>(), follows: Int? = none
  for at, spine in spines {
    if not spine.is_in_place() { continue }
    previous = spines[..at].find_last_where(it => it.is_in_place()) else continue
    before = Spine { ..spines[previous], rhythm: spines[previous].rhythm_until(spine), follows }
    precedes = spines[at + 1..].first_where(it => it.is_in_place())?.printed.date.month()
    after = Spine { ..spine, precedes }
    gap = Gap.between(before, after, at - previous - 1, habit_near(before, ends), spines)
    follows = (gap.ghosts.last()?.issue else before.printed).date.last_month()
    if gap.is_pause() or gap.is_mistake() or not gap.ghosts.is_empty() { gaps.push(gap) }
  }

  gaps
}

pub fn Run.ghosts(self) -> List<Ghost> { @gaps.flat_map(gap => gap.ghosts) }

pub fn Run.eras(self) -> List<Era> {
  var eras = List<Era>()
  if not @has_rhythm { return eras }
  for spine in @spines {
    month = spine.printed.date.month()
    if edit eras.last() is some(era) and era.rhythm == spine.rhythm {
      // A season cover may stand after an issue of a later month.
      era.from = min(era.from, month)
      era.to = max(era.to, month)
    } else {
      eras.push(Era { rhythm: spine.rhythm, from: month, to: month })
    }
  }

  eras
}
