// Gathers the entries that each spine stands for.
import ./entries { Entry, Holding }
import ./issues { Pile }
import ./spines { Spine }

// An issue with all of its copies. `cover` is the copy whose numbers are on the spine, and
// `repeats` are those of its numbers that are counted with another book.
pub data Book { spine: Spine, cover: Entry, copies: List<Holding>, repeats: List<Int> = [] }

pub fn Book.is_flagged(self) -> Bool { @spine.standing != :in_sequence or not @repeats.is_empty() }

// How many issues it counts as.
pub fn Book.count(self) -> Int { @spine.printed.number.width() - @repeats.size }

// Files each copy under its year and those on either side, so that a spine needn't search them all.
pub fn by_nearby_year(holdings: [Holding]) -> Map<Int, List<Holding>> {
  var filed = Map<Int, List<Holding>>()
  for holding in holdings {
    year = Int(holding.issue.date.first.year)
    for near in year - 1..=year + 1 { filed.get_or_insert(near, []).push(holding) }
  }

  filed
}

pub fn book_of(spine: Spine, holdings: [Holding], nearby: Map<Int, List<Holding>>) -> Book {
  claim not result.copies.is_empty()

  near = nearby.get(spine.printed.date.first.year) else panic("a spine comes from a copy")

  // A double's copies can chain through any number of years.
  candidates = if spine.printed.number.width() > 1 { holdings } else { near[..] }
  pile =
    Pile(spine.printed, candidates.filter(it => it.issue.number.width() > 1).map(it => it.issue))
  copies = candidates.filter(holding => pile.has(holding.issue))
  cover =
    copies.first_where(it => it.issue == spine.printed) else panic("a spine comes from a copy")
  Book { spine, cover: cover.entry, copies }
}
