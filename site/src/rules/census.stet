// Weighs the issues that are known to exist together with our copies. They're evidence of what was
// published, and never of what we hold.
import ./books { Book, book_of, by_nearby_year }
import ./dates { CoverDate }
import ./entries { Entry }
import ./gaps { fills_any_of }
import ./issues { Issue }
import ./known_run { survey_with_known }
import ./listings { Listing, listings_of }
import ./numbers { Number }
import ./pairs {
  closes_around, consecutive_pairs_in_one_volume, stays_unbroken_in, stretches_of,
  consecutive_pairs_without_ghosts,
}
import ./run { Run, survey }
import ./spines { Spine, places_of }

// What became of a known issue. Only one that's wanted has any effect.
pub type Fate =
  | wanted
  | owned(by: Entry)
  | between(before: Entry, after: Entry)
  | out_of_order
  | repeated
  | unreadable

// `holdings` are our copies, and `own` is their run alone. `whole` has the `known` issues that are
// wanted too. `fates` has one for each known issue that was entered.
pub type Census {
  pub readonly holdings: List<Listing>,
  pub readonly own: Run,
  pub readonly whole: Run,
  pub readonly known: List<Book> = [],
  pub readonly fates: List<Fate> = [],
}
  claim every spine in @own.spines { @holdings.any(it => it.issue == spine.printed) }

// The known issue at this position isn't wanted after all.
type Refusal { position: Size, fate: Fate }

pub fn Census.of_copies(holdings: [Listing]) -> Census {
  own = survey(holdings.map(it => it.issue))
  Census { holdings, whole: own, own }
}

// Each round starts afresh from the known issues that are left, so the others leave no trace.
pub fn Census.new(copies: [Entry], known: [Entry]) -> Census {
  // No record changes how many issues are held, or hides a copy.
  claim result.own.held() == survey(listings_of(copies).map(it => it.issue)).held()
  claim every position, entry in copies {
    if entry.problem() returns problem {
      problem is not none or result.holdings.any(it => it.position == position)
    }
  }

  claim result.own == survey(result.holdings.map(it => it.issue))
  claim every own in result.own.spines {
    any spine in result.whole.spines { spine.printed == own.printed }
  }

  // Nothing is wanted between two copies whose numbers follow each other.
  claim result.whole == result.own or stays_unbroken_in(result.own, result.whole)
  claim every book in result.known {
    not closes_around(result.own, book.spine.printed, book.spine.printed, result.whole.spines)
  }

  alone = Census.of_copies(listings_of(copies))
  var fates = known.map(it => if it.problem() is none { Fate.wanted } else { Fate.unreadable })
  loop {
    positions = List.filled_by(known.size, at => Size(at)).filter(at => fates[at] == :wanted)
    if positions.is_empty() { return Census { ..alone, fates } }

    (ours, theirs) = read_together(copies, known, positions)
    footing = alone.redated(ours)
    var refusals = footing.owned_among(theirs, ours)
    if refusals.is_empty() {
      trial = footing.with_known(theirs)
      refusals = trial.refusals()
      if refusals.is_empty() { return Census { ..trial, fates } }
    }

    for refusal in refusals { fates[refusal.position] = refusal.fate }
  }
}

// Settles the dates of our copies and of the known issues at these positions by each other.
fn read_together(
  copies: [Entry],
  known: [Entry],
  positions: [Size],
) -> (List<Listing>, List<Listing>) {
  claim every position, entry in copies {
    entry.problem() is not none or result.0.any(it => it.position == position)
  }

  entries = copies + positions.map(at => known[at])
  all = listings_of(entries)

  theirs = all
    .filter(it => it.position >= copies.size)
    .map(it => Listing { ..it, position: positions[it.position - copies.size] })
  (all.filter(it => it.position < copies.size), theirs)
}

// Known issues can show which end of its year a cover of ours is from. It isn't moved if that would
// change the count, or part two copies whose numbers follow each other.
fn Census.redated(self, holdings: [Listing]) -> Census {
  if holdings == @holdings { return self }
  redated = Census.of_copies(holdings)
  still_unbroken = Set.of(unbroken_covers(redated.own))
  parts_none = unbroken_covers(@own).all(pair => still_unbroken.has(pair))
  if parts_none and redated.own.held() == @own.held() { redated } else { self }
}

// An issue's opening month may have changed too, which is no matter.
fn unbroken_covers(run: Run) -> List<(CoverDate, Number, CoverDate, Number)> {
  consecutive_pairs_without_ghosts(run)
    .map(((before, after)) => (before.date, before.number, after.date, after.number))
}

// `alike` are our copies with their dates settled as the known issues' were.
fn Census.owned_among(self, known: [Listing], alike: [Listing]) -> List<Refusal> {
  (nearby, our_entries) = (by_nearby_year(@holdings + alike), @entries_by_issue())
  known.filter_map(record => {
    near: read List<Listing>? = nearby.get(record.issue.date.first.year)
    owner = near?.first_where(it => it.issue.shares_number_with(record.issue))?.entry
      else our_entries[(try @own.spines.first_where(it => fills_any_of(it, record.issue))).printed]
    some(Refusal { position: record.position, fate: :owned(owner) })
  })
}

fn Census.entries_by_issue(self) -> Map<Issue, Entry> {
  Map.of(@holdings, it => (it.issue, it.entry))
}

fn Census.with_known(self, known: [Listing]) -> Census {
  claim result.holdings == @holdings and result.own == @own
  claim stays_unbroken_in(@own, result.whole)
  claim every own in @own.spines {
    any spine in result.whole.spines { spine.printed == own.printed }
  }

  claim every book in result.known { not book.listings.is_empty() }

  issues = known.map(it => it.issue)
  (whole, entered, nearby) =
    (survey_with_known(@own, issues), Set.of(issues), by_nearby_year(known))
  var books = List<Book>()
  for at, spine in whole.spines {
    if entered.has(spine.printed) {
      books.push(Book { ..book_of(spine, known, nearby), repeats: whole.repeats[at] })
    }
  }

  Census { ..self, whole, known: books }
}

// The known issues that stand between two copies whose numbers follow each other.
fn Census.intruders(self, ours: [Spine], our_entries: Map<Issue, Entry>) -> List<Refusal> {
  claim every book in @known {
    if result.is_empty() and not book.listings.is_empty() {
      not closes_around(@own, book.spine.printed, book.spine.printed, @whole.spines)
    }
  }

  // Known issues can clear a copy of its flag, and so give it a neighbor.
  places = places_of(@whole.spines)
  unbroken = stretches_of(
    consecutive_pairs_without_ghosts(@own) + consecutive_pairs_in_one_volume(ours),
    places,
  )
  var refusals = List<Refusal>()
  for book in @known {
    place = places[book.spine.printed]
    around = unbroken.first_where(it => it.from < place < it.to) else continue
    (before, after) = (@whole.spines[around.from].printed, @whole.spines[around.to].printed)
    fate = @owned_in_any_year(book, our_entries)
      else Fate.between(our_entries[before], our_entries[after])
    refusals.append(refuse(book, fate))
  }

  refusals
}

fn Census.refusals(self) -> List<Refusal> {
  our_entries = @entries_by_issue()
  ours = @whole.spines.filter(spine => our_entries.has(spine.printed))

  // An intruder can put its neighbors out of order, so they're only judged once it has gone.
  intruders = @intruders(ours, our_entries)
  if not intruders.is_empty() { return intruders }
  @known.flat_map(book => {
    if ours.first_where(it => fills_any_of(it, book.spine.counted())) is some(owner) {
      return refuse(book, :owned(our_entries[owner.printed]))
    }

    if book.spine.standing != :in_sequence
        and @owned_in_any_year(book, our_entries) is some(owned) {
      return refuse(book, owned)
    }

    if not book.spine.is_in_place() { return refuse(book, :out_of_order) }
    if book.count() == 0 { refuse(book, :repeated) } else { [] }
  })
}

// A date that doesn't suit a known issue's numbers is no guide to whether we own them.
fn Census.owned_in_any_year(self, book: Book, our_entries: Map<Issue, Entry>) -> Fate? {
  number = book.spine.printed.number
  owner = try @own.spines.first_where(it => it.counted_number().meets_in_one_volume(number))
  some(Fate.owned(our_entries[owner.printed]))
}

fn refuse(book: Book, fate: Fate) -> List<Refusal> {
  book.listings.map(it => Refusal { position: it.position, fate })
}
