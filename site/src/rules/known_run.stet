// The run that our copies make together with the issues that are known to exist.
import ./gaps { is_shelved }
import ./issues { Issue, distinct }
import ./pairs { stays_unbroken_in, stretches_of, consecutive_pairs_without_ghosts }
import ./run { Run, gaps_among, shelve }
import ./spines { Spine, places_of }

// `own` is the run of our copies alone. No known issue may be a duplicate of one of its spines.
pub fn survey_with_known(own: Run, known: [Issue]) -> Run {
  claim every ours in own.spines {
    any spine in result.spines { spine.printed == ours.printed }
  }

  claim stays_unbroken_in(own, result)
  claim every gap in result.gaps {
    every ghost in gap.ghosts { not is_shelved(ghost.issue, result.spines) }
  }

  held = own.spines.map(spine => spine.printed)
  pairs = consecutive_pairs_without_ghosts(own)
  (lined_up, has_rhythm) = shelve(held + distinct(known))
  spines = keeping_in_place(pairs, own, lined_up)

  // Known issues can change how the numbers are read, which mustn't open a gap that our copies have
  // closed.
  places = places_of(spines)
  closed = stretches_of(pairs, places)
  all_gaps = gaps_among(spines).map(gap => {
    (from, to) = (places[gap.before.printed], places[gap.after.printed])
    is_closed = not gap.ghosts.is_empty() and closed.any(it => from < it.to and it.from < to)
    if is_closed { gap.closed() } else { gap }
  })

  prove every gap in all_gaps {
    every ghost in gap.ghosts { not is_shelved(ghost.issue, spines) }
  }

  Run(spines, all_gaps, held + known, has_rhythm)
}

// The two copies of a pair bear each other out, whatever stands near them.
fn keeping_in_place(pairs: [(Issue, Issue)], own: Run, shelf: [Spine]) -> List<Spine> {
  paired = Set.of(pairs.flat_map(((before, after)) => [before, after]))
  standings = Map.of(own.spines, spine => (spine.printed, spine.standing))
  shelf.map(spine => {
    if spine.is_in_place() or not paired.has(spine.printed) { return spine }
    Spine { ..spine, standing: standings[spine.printed] }
  })
}
