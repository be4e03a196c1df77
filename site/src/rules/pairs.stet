// Finds the pairs of our copies whose numbers follow each other. No record may add to the wanted
// list between the two.
import ./issues { Issue }
import ./run { Run }
import ./spines { Spine, places_of }

// Each two neighbors of which the later has the next number, in the same volume or the next, and
// that have no ghost between them. The numbers may be those in print, or those that they count as.
pub fn consecutive_pairs_without_ghosts(run: Run) -> List<(Issue, Issue)> {
  spec placed = run.spines.filter(spine => spine.is_in_place())
  claim every at in 1..placed.size {
    (before, after) = (placed[at - 1].printed, placed[at].printed)
    has_losses = any gap in run.gaps { gap.after.printed == after and not gap.ghosts.is_empty() }
    if before.number.is_followed_in_this_or_next_volume(after.number) and not has_losses {
      result.has((before, after))
    }
  }

  neighbors = run.spines.filter(spine => spine.is_in_place())
  after_losses = Set.of(run.gaps.filter(it => not it.ghosts.is_empty()).map(it => it.after.printed))
  var pairs = List<(Issue, Issue)>()
  for at in 1..neighbors.size {
    (before, after) = (neighbors[at - 1], neighbors[at])
    follows = before.printed.number.is_followed_in_this_or_next_volume(after.printed.number)
      or before.counted_number().is_followed_in_this_or_next_volume(after.counted_number())
    if follows and not after_losses.has(after.printed) {
      pairs.push((before.printed, after.printed))
    }
  }

  pairs
}

// Each two neighbors of which the later has the next number in print, and just the same volume.
pub fn consecutive_pairs_in_one_volume(spines: [Spine]) -> List<(Issue, Issue)> {
  neighbors = spines.filter(spine => spine.is_in_place()).map(spine => spine.printed)
  var pairs = List<(Issue, Issue)>()
  for at in 1..neighbors.size {
    (before, after) = (neighbors[at - 1], neighbors[at])
    if before.number.is_followed_by(after.number) { pairs.push((before, after)) }
  }

  pairs
}

// From one place on a shelf to a later one.
pub data Stretch { from: Int, to: Int }

// Where the pairs stand on a shelf that has other issues too.
pub fn stretches_of(pairs: [(Issue, Issue)], places: Map<Issue, Int>) -> List<Stretch> {
  pairs.map(((before, after)) => Stretch { from: places[before], to: places[after] })
}

// Whether, on the shelf, the first of one of our run's pairs stands before `to` and its second
// after `from`.
pub spec fn closes_around(own: Run, from: Issue, to: Issue, shelf: [Spine]) -> Bool {
  any pair in consecutive_pairs_without_ghosts(own) {
    stands_before(pair.0, to, shelf) and stands_before(from, pair.1, shelf)
  }
}

spec fn stands_before(one: Issue, other: Issue, shelf: [Spine]) -> Bool {
  places = places_of(shelf)
  places.get(one) is some(earlier) and places.get(other) is some(later) and earlier < later
}

// Whether no gap of the other run has a ghost, if it reaches in between one of our run's pairs.
pub spec fn stays_unbroken_in(own: Run, other: Run) -> Bool {
  every gap in other.gaps {
    gap.ghosts.is_empty()
      or not closes_around(own, gap.before.printed, gap.after.printed, other.spines)
  }
}
