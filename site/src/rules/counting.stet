// Picks out the numbers that more than one spine has, so that each is counted once.
import ./spines { Spine }

// Whether the spine is flagged as out of order, and one that isn't counts as its volume and
// numbers.
pub spec fn is_spare(spine: Spine, shelf: [Spine]) -> Bool {
  own = spine.printed.number
  not spine.is_in_place() and own.volume is not none and shelf.any(other => {
    counted = other.counted_number()
    other.is_in_place()
      and counted.volume == own.volume
      and counted.first <= own.first
      and own.last <= counted.last
  })
}
