// Gathers the entries that each spine stands for.
import ./entries { Entry }
import ./issues { Pile }
import ./listings { Listing }
import ./spines { Spine }

// An issue with its `listings`, which are all copies of ours or else all records that it exists.
// `cover` is the entry whose numbers are on the spine, and `repeats` are those of its numbers that
// are counted with another book.
pub data Book { spine: Spine, cover: Entry, listings: List<Listing>, repeats: List<Int> = [] }

pub fn Book.is_flagged(self) -> Bool { @spine.standing != :in_sequence or not @repeats.is_empty() }

// How many issues it counts as.
pub fn Book.count(self) -> Int { @spine.printed.number.width() - @repeats.size }

// Files each under its year and those on either side, so that a spine needn't search them all.
pub fn by_nearby_year(listings: [Listing]) -> Map<Int, List<Listing>> {
  var filed = Map<Int, List<Listing>>()
  for listing in listings {
    year = Int(listing.issue.date.first.year)
    for near in year - 1..=year + 1 { filed.get_or_insert(near, []).push(listing) }
  }

  filed
}

pub fn book_of(spine: Spine, listings: [Listing], nearby: Map<Int, List<Listing>>) -> Book {
  claim not result.listings.is_empty()

  near = nearby.get(spine.printed.date.first.year) else panic("a spine comes from an entry")

  // A double's listings can chain through any number of years.
  candidates = if spine.printed.number.width() > 1 { listings } else { near[..] }
  pile =
    Pile(spine.printed, candidates.filter(it => it.issue.number.width() > 1).map(it => it.issue))
  own = candidates.filter(listing => pile.has(listing.issue))
  cover = own.first_where(it => it.issue == spine.printed) else panic("a spine comes from an entry")
  Book { spine, cover: cover.entry, listings: own }
}
