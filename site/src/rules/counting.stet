// Picks out the numbers that more than one spine has, so that each is counted once.
import ./issues { Issue, Pile }
import ./numbers { Number, are_of_two_volumes }
import ./spines { Spine }
import ./volumes { habit_near, volume_ends }

// Whether the spine is flagged as out of order, and one that isn't counts as its volume and
// numbers.
pub spec fn is_spare(spine: Spine, shelf: [Spine]) -> Bool {
  own = spine.printed.number
  not spine.is_in_place() and own.volume is not none and shelf.any(other => {
    counted = other.counted_number()
    other.is_in_place()
      and counted.volume == own.volume
      and counted.first <= own.first
      and own.last <= counted.last
  })
}

// Whether the other spine is a double of this one's volume, within three months, that comes before
// it if both are doubles.
spec fn yields_to_double(shelf: [Spine], at: Int, other: Int) -> Bool {
  (own, double) = (shelf[at].counted_number(), shelf[other].counted_number())
  double.first < double.last
    and (own.first == own.last or other < at)
    and not are_of_two_volumes(own, double)
    and -3 <= shelf[at].printed.date.month() - shelf[other].printed.date.month() <= 3
}

// Whether the spine at this place may leave a number to the other. No two may leave it to each
// other.
spec fn may_yield(shelf: [Spine], copies: [Issue], at: Int, other: Int) -> Bool {
  (own, others) = (shelf[at].counted_number(), shelf[other].counted_number())
  (is_double, other_is_double) = (own.first < own.last, others.first < others.last)
  match (shelf[at].is_in_place(), shelf[other].is_in_place()) {
    (true, true) => other_is_double and (not is_double or other < at) and any held in copies {
      (number, date) = (shelf[other].printed.number, shelf[at].printed.date)
      held.number.first == number.first
        and held.number.last == number.last
        and (held.date.overlaps(date) or -3 <= held.date.month() - date.month() <= 3)
    }
    (true, false) => false
    (false, true) => true
    (false, false) => if is_double == other_is_double { other < at } else { other_is_double }
  }
}

// Whether `repeats` are the numbers that the spine at this place mustn't count.
pub spec fn are_its_repeats(repeats: [Int], shelf: [Spine], copies: [Issue], at: Int) -> Bool {
  own = shelf[at].counted_number()
  (if is_spare(shelf[at], shelf) { repeats.size == own.last - own.first + 1 })
    and (every other, double in shelf {
      if double.is_in_place() and yields_to_double(shelf, at, other) {
        every number in own.first..=own.last {
          if double.counted_number().first <= number <= double.counted_number().last {
            repeats.has(number)
          }
        }
      }
    })
    and (every later in 1..repeats.size { repeats[later - 1] < repeats[later] })
    and every number in repeats {
      own.first <= number <= own.last and any other, spine in shelf {
        spine.counted_number().fills(Number.single(own.volume, number))
          and may_yield(shelf, copies, at, other)
      }
    }
}

// Returns, for each spine, those of its numbers that are counted with another.
pub fn find_repeats(spines: [Spine], copies: [Issue]) -> List<List<Int>> {
  proved require every spine in spines { copies.has(spine.printed) }
  claim result.size == spines.size
  claim every at, repeats in result { are_its_repeats(repeats, spines, copies, at) }

  ends = volume_ends(spines.filter(it => it.is_in_place()))
  all = List.filled_by(spines.size, place => Rival {
    place,
    spine: spines[place],
    pile: Pile(spines[place].printed, copies),
  })

  doubles = all.filter(it => it.is_double())
  var found = List<List<Int>>()
  for own in all {
    found.push(
      if own.spine.is_in_place() {
        own.repeats_among(doubles, false, spines, copies)
      } else {
        own.repeats_among(all, habit_near(own.spine, ends).restarts, spines, copies)
      }
    )
  }

  found
}

// A spine with its place on the shelf, and its copies.
type Rival { place: Int, spine: Spine, pile: Pile }

fn Rival.is_double(self) -> Bool { @spine.counted_number().first < @spine.counted_number().last }

// A number goes to a spine that's in order, then to a double, and then to the earliest.
fn Rival.rank(self) -> (Bool, Bool, Int) { (not @spine.is_in_place(), not @is_double(), @place) }

fn Rival.repeats_among(
  self,
  rivals: [Rival],
  restarts: Bool,
  shelf: [Spine],
  copies: [Issue],
) -> List<Int> {
  proved require shelf.get(@place) == @spine
  proved require every other in rivals {
    shelf.get(other.place) == other.spine
      and other.pile.issue == other.spine.printed
      and other.pile.is_among(copies)
  }

  proved require every place, spine in shelf {
    if not @spine.is_in_place() or spine.counted_number().first < spine.counted_number().last {
      any other in rivals { other.place == place }
    }
  }

  claim are_its_repeats(result, shelf, copies, @place)

  own = @spine.counted_number()
  var repeats = List<Int>()
  for number in own.first..=own.last {
    invariant if is_spare(@spine, shelf) { repeats.size == number - own.first }
    invariant every later in 1..repeats.size { repeats[later - 1] < repeats[later] }
    invariant every done in repeats { own.first <= done < number }
    invariant every done in repeats {
      any other in rivals {
        other.spine.counted_number().fills(Number.single(own.volume, done))
          and may_yield(shelf, copies, @place, other.place)
      }
    }

    invariant every other in rivals {
      if other.spine.is_in_place() and yields_to_double(shelf, @place, other.place) {
        every done in own.first..number {
          if other.spine.counted_number().first <= done <= other.spine.counted_number().last {
            repeats.has(done)
          }
        }
      }
    }

    if rivals.any(it => @leaves_to(it, number, restarts)) { repeats.push(number) }
  }

  repeats
}

fn Rival.leaves_to(self, other: Rival, number: Int, restarts: Bool) -> Bool {
  has_it = other.spine.counted_number().fills(Number.single(@spine.counted_number().volume, number))
  if not has_it or @rank() <= other.rank() { return false }
  (own, taker) = (@spine.counted(), other.spine.counted())
  if other.is_double() and other.pile.is_near(own) { return true }

  // The date of a copy that's out of order is no guide, unless only its year can tell its volume.
  has_volumes = own.number.volume is not none and taker.number.volume is not none
  not @spine.is_in_place() and (has_volumes or not restarts or own.volumes_until(taker) == 0)
}
