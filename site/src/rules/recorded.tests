// What has to hold whatever is recorded, tried on jumbles and on orderly papers.
import ./books { Book }
import ./census { Census }
import ./dates { month_name }
import ./entries { Entry }
import ./facts { Facts }
import ./fixtures { always }
import ./layout { Layout, lay_out }
import ./listings { listings_of }
import ./marks { Mark }
import ./pairs { consecutive_pairs_without_ghosts }
import ./papers { Scheme }
import ./paste { read_lines }
import ./run { survey }
import ./span { Span, Tally, wanted, whole_run }
import ./spines { Spine }
import ./spreadsheet { to_csv }
import ./wording

pub type Month = Int where 0 <= it < 36
type Small = Int where 0 <= it < 6
type Dating = day | month | two_months | season
type Volume = blank | of_its_year | other(Small)
type Numbering = of_its_month | running | other(Small)

// With few months and numbers, covers often have to do with each other.
pub type Cover { at: Month, dating: Dating, volume: Volume, numbering: Numbering, is_double: Bool }
pub type Covers = List<Cover> where it.size <= 14

fn Cover.entry(self) -> Entry {
  (month, year) = (month_name(@at), 1950 + @at / 12)
  date: Text = match @dating {
    :day => "14 {month} {year}"
    :month => "{month} {year}"
    :two_months => "{month}/{month_name(@at + 1)} {year}"
    :season => "{["Winter", "Spring", "Summer", "Autumn"][(@at + 1) / 3 % 4]} {year}"
  }

  volume: Text = match @volume {
    :blank => ""
    :of_its_year => "{@at / 12 + 1}"
    :other(other) => "{other}"
  }

  first: Int = match @numbering {
    :of_its_month => @at % 12 + 1
    :running => @at + 1
    :other(other) => other + 1
  }

  Entry { date, volume, number: if @is_double { "{first}-{first + 1}" } else { "{first}" } }
}

pub fn entries_of(covers: [Cover]) -> List<Entry> { covers.map(cover => cover.entry()) }

fn books_of(layout: Layout) -> List<Book> {
  layout.items.filter_map(it => if it.thing is :book(book) { some(book) } else { none })
}

pub type Marking = months(Month, Month) | ghost(u8)
pub type Markings = List<Marking> where it.size <= 4

pub fn marks_on(census: Census, markings: [Marking]) -> List<Mark> {
  ghosts = census.whole.ghosts()
  markings.filter_map(marking => match marking {
    :months(one, other) => some(Mark {
      subject: :months(Span { from: 1950 * 12 + min(one, other), to: 1950 * 12 + max(one, other) }),
    })
    :ghost(pick) => if ghosts.is_empty() {
      none
    } else {
      some(Mark.on(ghosts[Int(pick) % ghosts.size]))
    }
  })
}

test "no record changes the issues held or hides a copy, even after a download is opened again" (
  ours: Covers,
  theirs: Covers,
  markings: Markings,
) {
  (copies, known) = (entries_of(ours), entries_of(theirs))
  entered = Facts { copies, known, marks: marks_on(Census(copies, known), markings) }
  opened = Facts.of(read_lines(to_csv(entered.list())).map(line => line.fact(:known)))
  expect opened == entered

  census = Census(opened.copies, opened.known)
  expect Tally(census, opened.marks, always).held == Tally(Census(copies, []), [], always).held
  layout = lay_out(census, marks: opened.marks)
  expect Set.of(books_of(layout).flat_map(book => book.listings.map(it => it.position))).size
    == copies.size
  expect layout.items.all(item => not wording.caption(item.thing).is_empty())
}

const around_new_year: List<Text> = [
  "Nov 1950", "Dec 1950", "Winter 1950", "Winter 1950-51", "Dec/Jan 1950-51", "Winter 1951",
  "Jan 1951", "14 Feb 1951", "Mar 1951",
]

// Any three covers from around one New Year, of which the first is ours.
test "the whole run takes in every copy and every wanted issue, and each is drawn in its years" {
  covers = around_new_year.flat_map(date => {
    ["1", "2", "2-3"].map(number => Entry { date, volume: "1", number })
  })

  for ours in covers {
    for at, second in covers {
      for third in covers[at..] {
        check_whole_run([ours, second, third], [])
        check_whole_run([ours], [second, third])
      }
    }
  }
}

fn check_whole_run(copies: [Entry], known: [Entry]) {
  census = Census(copies, known)
  layout = lay_out(census)
  years = layout.years()
  whole = Span.of_years(years[0].number, years[years.size - 1].number)
  expect whole == whole_run(census) and Tally(census, [], whole) == Tally(census, [], always)
  expect census.holdings.count(it => whole.has(it.issue.date)) == copies.size
  expect years.sum(year => year.months.sum(month => month.places.size)) == layout.items.size
}

fn place_of(book: Book, layout: Layout) -> Size {
  (date, number) = (book.spine.printed.date, book.spine.printed.number)
  layout.items.find_where(item => {
    item.thing is :book(it) and it.spine.printed.date == date and it.spine.printed.number == number
  }) else panic("a record has moved it")
}

// The two may be neighbors with or without the records.
fn check_unbroken(copies: [Entry], known: [Entry]) {
  (plain, layout) = (lay_out(Census(copies, [])), lay_out(Census(copies, known)))
  for shelf in [plain, layout] {
    neighbors = books_of(shelf).filter(book => book.spine.is_in_place())
    for at in 1..neighbors.size {
      (before, after) = (neighbors[at - 1], neighbors[at])
      if not before.spine.printed.number.is_followed_by(after.spine.printed.number) { continue }

      (from, to) = (place_of(before, layout), place_of(after, layout))
      for place in from..to {
        expect layout.items[place].thing is not (:ghost(_, _) | :known(_))
      }
    }
  }
}

test "nothing is wanted between two neighboring copies whose numbers follow each other" (
  ours: Covers,
  theirs: Covers,
  wait: Month,
) {
  // Each copy is given a successor, since a jumble has few.
  successors = ours.filter_map(cover => {
    entry = cover.entry()
    next = try entry.number.to_int()
    at = cover.at + 1 + wait % 14
    some(Entry { ..entry, date: "{month_name(at)} {1950 + at / 12}", number: "{next + 1}" })
  })

  check_unbroken(entries_of(ours), entries_of(theirs))
  check_unbroken(entries_of(ours) + successors, entries_of(theirs))
}

test "a mark changes nothing but the ghosts that it covers" (
  ours: Covers,
  theirs: Covers,
  markings: Markings,
) {
  census = Census(entries_of(ours), entries_of(theirs))
  marks = marks_on(census, markings)
  (plain, marked) = (lay_out(census), lay_out(census, marks: marks))
  expect marked.years().map(it => it.number) == plain.years().map(it => it.number)

  var at = 0, covered = 0
  for item in marked.items {
    :unprinted(row) = item.thing else {
      expect item == plain.items[at]
      expect not (item.thing is :ghost(ghost, _) and marks.any(mark => mark.covers(ghost)))
      at += 1
      continue
    }

    for ghost in row.ghosts {
      expect plain.items[at].thing is :ghost(was, _) and was == ghost and row.mark.covers(ghost)
      (at, covered) = (at + 1, covered + 1)
    }
  }

  expect at == plain.items.size
  expect Tally(census, marks, always).missing + covered == Tally(census, [], always).missing
}

test "a record that's owned, set aside or repeated changes nothing" (ours: Covers, theirs: Covers) {
  (copies, known) = (entries_of(ours), entries_of(theirs))
  census = Census(copies, known)
  kept = List.filled_by(known.size, at => at).filter(at => census.fates[at] == :wanted)
  expect Census(copies, kept.map(at => known[at])).whole == census.whole
  expect Set.of(census.known.flat_map(book => book.listings.map(it => Int(it.position)))).size
    == kept.size

  more = Census(copies, known + known + copies)
  expect more.whole == census.whole
  expect more.fates[2 * known.size..].all(fate => fate is :owned(_))
}

type Whereabouts = ours | known | both | lost

// A monthly from January 1950, whose first thirteen issues show whether its numbers begin again.
fn orderly(scheme: Scheme, issues: [Whereabouts]) -> Facts {
  var facts = Facts {}
  for at, whereabouts in List.filled(13, Whereabouts.ours) + issues {
    entry = Entry {
      date: "{month_name(at)} {1950 + at / 12}",
      volume: scheme.volume_in_print(at, 12),
      number: "{scheme.number(at, 12)}",
    }

    if whereabouts is :ours | :both { facts.add(:held(entry)) }
    if whereabouts is :known | :both { facts.add(:known(entry)) }
  }

  facts
}

test "an orderly monthly's known issues are wanted, with just the ghosts that copies would leave" (
  scheme: Scheme,
  issues: List<Whereabouts>,
) {
  Facts { copies, known, .. } = orderly(scheme, issues)
  wants = wanted(Census(copies, known), [], always)
  expect wants.filter(it => it is :known(_)).map(wording.due)
    == known.filter(it => not copies.has(it)).map(it => it.date)
  expect wants.filter_map(it => if it is :ghost(ghost) { some(ghost) } else { none })
    == survey(listings_of(copies + known).map(it => it.issue)).ghosts()
}

test "a wrong line in an orderly list, if it isn't wanted, takes no other line with it" (
  scheme: Scheme,
  issues: List<Whereabouts>,
  wrong: Cover,
) {
  Facts { copies, known, .. } = orderly(scheme, issues)
  census = Census(copies, known + [wrong.entry()])
  expect census.fates[known.size] == :wanted or census.whole == Census(copies, known).whole
}

type Slip = Int where -3 <= it <= 3

test "a library's whole list wants just what we lack, though a copy of ours has the wrong year" (
  has_running_numbers: Bool,
  lost: List<Month>,
  misdated: Month,
  slip: Slip,
) {
  scheme: Scheme = if has_running_numbers { :running_numbers } else { :yearly_volumes }
  library = orderly(scheme, List.filled(23, Whereabouts.ours)).copies
  places = List.filled_by(36, at => at)
  copies = places.filter(at => at == misdated or not lost.has(at)).map(at => {
    year = 1950 + at / 12 + (if at == misdated { slip } else { 0 })
    Entry { ..library[at], date: "{month_name(at)} {year}" }
  })

  // README.md has the limits: our copies alone may believe a wrong year or take it for a misprint,
  // or may show the numbers running on across a year's losses.
  alone = Census(copies, []).own
  flagged = alone.spines.filter(it => it.standing != :in_sequence)
  if slip != 0 and flagged is not [Spine { standing: :stray | :misdated(_), .. }] { return }
  if consecutive_pairs_without_ghosts(alone)
      .any(((before, after)) => before.months_from(after) > 1) {
    return
  }

  wants = wanted(Census(copies, library), [], always)
  expect wants.map(wording.due)
    == places.filter(at => at != misdated and lost.has(at)).map(at => library[at].date)
  expect wants.all(it => it is :known(_))
}
