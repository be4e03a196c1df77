// Reads the entries, and then settles what a cover leaves open by the covers around it.
import ./entries { Entry }
import ./issues { Issue }
import ./new_year { settle_new_years }
import ./opening_months { opening_months_by_year }
import ./read_date { leaves_year_open }
import ./winters { settle_winters }

// An entry that could be read, whether of a copy or of a known issue. `position` is its place in
// the list of entries.
pub data Listing { key position: Size, entry: Entry, issue: Issue }

pub fn listings_of(entries: [Entry]) -> List<Listing> {
  claim every listing in result { entries.get(listing.position) == listing.entry }

  // No entry that can be read is left off the shelf.
  claim every position, entry in entries {
    entry.problem() is not none or result.any(listing => listing.position == position)
  }

  // Each step goes by the dates that those before it have settled.
  var listings = read_each(entries)
  place_new_years(edit listings)
  place_winters(edit listings)
  set_opening_months(edit listings)
  listings
}

fn read_each(entries: [Entry]) -> List<Listing> {
  claim every listing in result { entries.get(listing.position) == listing.entry }
  claim every position, entry in entries {
    entry.problem() is not none or result.any(listing => listing.position == position)
  }

  var listings = List<Listing>()
  for position, entry in entries {
    issue = entry.issue() catch _ { continue }
    listings.push(Listing { position, entry, issue })
  }

  listings
}

fn place_new_years(edit listings: List<Listing>) {
  dates = settle_new_years(
    listings.filter(it => it.has_open_year()).map(it => it.issue),
    listings.filter(it => not it.has_open_year() and not it.is_either_winter()).map(it => it.issue),
  )
  for edit listing in listings {
    if listing.has_open_year() { listing.issue.date = dates[listing.issue] }
  }
}

fn Listing.has_open_year(self) -> Bool {
  @issue.date.first.year != @issue.date.last.year and leaves_year_open(@entry.date)
}

fn place_winters(edit listings: List<Listing>) {
  dates = settle_winters(listings.map(it => it.issue))
  for edit listing in listings {
    if listing.is_either_winter() { listing.issue.date = dates[listing.issue] }
  }
}

fn Listing.is_either_winter(self) -> Bool { @issue.date.precision == :either_winter }

fn set_opening_months(edit listings: List<Listing>) {
  months = opening_months_by_year(listings.map(it => it.issue))
  for edit listing in listings {
    listing.issue.opening_month = months[listing.issue.date.first.year]
  }
}
