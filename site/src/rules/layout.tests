import ./calendar { stripes_of }
import ./dates { month_index }
import ./fixtures { census_with, entries_in }
import ./listings { listings_of }
import ./papers { day_after, day_of }
import ./run { survey }
import ./wording

fn layout_of(lines: [Text]) -> Layout { lay_out(census_with(lines)) }

test "everything stands in order of date, with printed numbers as entered" {
  layout =
    layout_of(["Oct 1950 I 9", "Jan 1950 I 01", "Mar 1950 i 3/4", "Sep 1950 I 5", "Jan 1950 1 1"])
  expect layout.items.map(item => wording.caption(item.thing)) == [
    "Vol. I, No. 01 · Jan 1950",
    "Missing: Vol. 1, No. 2 · February 1950",
    "Vol. i, No. 3/4 · Mar 1950",
    "Paused for 4 months · Between Mar 1950 and Sep 1950",
    "Vol. I, No. 5 · Sep 1950",
    "The numbering jumps · Oct 1950",
    "Vol. I, No. 9 · Oct 1950",
  ]
}

test "a silent year keeps its place, and each decade has a bookend" {
  layout = layout_of(["Oct 1938 1 1", "Nov 1938 1 2", "Jan 1941 1 3"])
  expect layout.decades.map(decade => decade.start) == [1930, 1940]
  expect layout.years().map(year => (year.number, year.left))
    == [(1938, 44), (1939, 198), (1940, 302), (1941, 362)]
}

test "a pause stands where the next issue was due" {
  weekly = layout_of(["1950-12-09 1 1", "1950-12-16 1 2", "1951-01-06 1 3"])
  expect weekly.pauses_in(Span.of_years(1950, 1950)).map(wording.title) == ["Paused for 2 weeks"]
  quarterly = layout_of(["Spring 1950 1 1", "Summer 1950 1 2", "Spring 1951 1 3"])
  expect quarterly.years()[0].months.map(month => month.label) == ["Spr", "Sum", "Sep–Feb"]
}

type Choice = Int where 0 <= it < 8

fn jumble(picks: [(Choice, Choice, Choice, Choice)]) -> List<Text> {
  dates = ["Winter", "Spring", "Winter/Spring", "Dec/Jan", "March", "7 March", "28 March", "31 Dec"]
  volumes = ["", "1", "I", "2", "3", "4", "0", "99999"]
  numbers = ["0", "1", "2", "2-3", "4", "12", "53", "99999"]
  picks.map(it => "{dates[it.0]} {1950 + it.1}, {volumes[it.2]}, {numbers[it.3]}")
}

test "every spine is labeled with its own month or season" (
  picks: List<(Choice, Choice, Choice, Choice)>,
) {
  layout = layout_of(jumble(picks))
  for month in layout.years().flat_map(year => year.months) {
    for place in month.places {
      date = match layout.items[place].thing {
        :book(book) => book.spine.printed.date
        :ghost(ghost, _) => ghost.issue.date
        else => continue
      }

      name = if date.is_season() { date.describe() } else { month_name(date.month()) }
      expect month.label.contains(name.first_bytes(3))
    }
  }
}

test "any jumble of covers is laid out with every copy and every ghost" (
  picks: List<(Choice, Choice, Choice, Choice)>,
) {
  holdings = listings_of(entries_in(jumble(picks)))
  run = survey(holdings.map(it => it.issue))
  layout = lay_out(Census.of_copies(holdings))
  expect holdings.size == picks.size and holdings.all(it => layout.place_of(it.entry) is not none)
  expect layout.items.count(item => item.thing is :ghost(_, _)) == run.ghosts().size
  expect layout.items.all(item => not wording.caption(item.thing).starts_with("Paused for 0"))
}

test "a century of weeklies is laid out with just its lost issues as ghosts" {
  set_time_limit(120s)

  start = day_of(1921, 1, 1)
  weeks = List.filled_by(5218, week => week).filter(week => week % 10 != 5)
  layout = layout_of(weeks.map(week => "{day_after(start, week, :weekly)}, {week + 1}"))
  ghosts = layout.items.filter_map(item => if item.thing is :ghost(ghost, _) {
    some(ghost.issue.number.first)
  } else {
    none
  })

  expect ghosts == List.filled_by(522, at => 10 * at + 6)
  expect layout.years().size == 100
}

expect layout_of([]).decades.is_empty()

test "a double's card has all of its copies, though they chain through several years" {
  months = List.filled_by(9, at => "{month_name(3 * at + 11)} {1950 + (3 * at + 11) / 12}, 1, 7-8")
  [Item { thing: :book(book), .. }] = layout_of(months).items[..] else {
    panic("they're one issue")
  }

  expect book.listings.size == 9
}

type Wait = Int where 0 <= it <= 4

test "each copy of a double is on just one card, however its copies are spaced" (
  waits: List<Wait>,
) {
  var lines = List<Text>(), month = 1950 * 12
  for wait in waits {
    month += wait
    lines.push("{month_name(month)} {month / 12}, 1, 7-8")
  }

  shown = layout_of(lines).items.flat_map(item => match item.thing {
    :book(book) => book.listings.map(it => Int(it.position))
    else => []
  })

  expect shown == List.filled_by(waits.size, at => at)
}

type Month12 = Int where 0 <= it < 12
type Few = Int where 0 <= it < 4
type Dating = day(Choice) | month | months(to: Month12) | season | seasons(to: Few) | late_winter

type Cover {
  year: Few,
  month: Month12,
  dating: Dating,
  volume: Few,
  number: Month12,
  is_double: Bool,
}

fn Cover.line(self) -> Text {
  seasons = ["Spring", "Summer", "Autumn", "Winter"]
  (month, season, year) = (month_name(@month), seasons[@month % 4], 1950 + @year)
  date = match @dating {
    :day(day) => "{1 + 3 * day} {month} {year}"
    :month => "{month} {year}"
    :months(to) => "{month}/{month_name(to)} {year}"
    :season => "{season} {year}"
    :seasons(to) => "{season}/{seasons[to]} {year}"
    :late_winter => "Winter {year}-{year + 1}"
  }

  volume = if @volume == 0 { "" } else { "{@volume}" }
  "{date}, {volume}, {@number}{if @is_double { "-{@number + 1}" } else { "" }}"
}

test "covers with dates of every kind are all shelved, summed up and explained" (
  covers: List<Cover>,
) {
  layout = layout_of(covers.map(cover => cover.line()))
  shown = layout.items.flat_map(item => match item.thing {
    :book(book) => book.listings.map(it => Int(it.position))
    else => []
  })

  expect Set.of(shown).size == covers.size
  expect layout.years().flat_map(it => it.months).sum(it => it.places.size) == layout.items.size
  expect stripes_of(layout.items).is_empty() == covers.is_empty()
  for item in layout.items {
    expect item.thing is :book(_) or not wording.explanation(item.thing).is_empty()
  }
}

fn mark_from(year: Int, from: Int, to: Int, reason: Str = "") -> Mark {
  span = Span { from: month_index(year, from), to: month_index(year, to) }
  Mark { subject: :months(span), reason }
}

test "a row of ghosts under one mark is one card, and anything else ends the row" {
  census = census_with(["Jan 1950, 1, 1", "May 1950, 1, 5", "Dec 1950, 1, 12"])
  layout =
    lay_out(census, marks: [mark_from(1950, 3, 7), mark_from(1950, 8, 8), mark_from(1950, 10, 11)])
  expect layout.items.map(item => wording.caption(item.thing)) == [
    "Vol. 1, No. 1 · Jan 1950",
    "Missing: Vol. 1, No. 2 · February 1950",
    "Never printed: Vol. 1, No. 3 to Vol. 1, No. 4 · March 1950 to April 1950",
    "Vol. 1, No. 5 · May 1950",
    "Never printed: Vol. 1, No. 6 to Vol. 1, No. 7 · June 1950 to July 1950",
    "Never printed: Vol. 1, No. 8 · August 1950",
    "Missing: Vol. 1, No. 9 · September 1950",
    "Never printed: Vol. 1, No. 10 to Vol. 1, No. 11 · October 1950 to November 1950",
    "Vol. 1, No. 12 · Dec 1950",
  ]
  expect layout.years()[0].months.map(month => month.label)
    == ["Jan", "Feb", "Mar–Apr", "May", "Jun–Jul", "Aug", "Sep", "Oct–Nov", "Dec"]
}

test "the overview has all of a card's months, and a weekly's month can be partly never printed" {
  census = census_with(["1950-01-14 1 2", "1950-01-21 1 3", "1950-04-08 1 14"])
  stripes = stripes_of(lay_out(census, marks: [mark_from(1950, 1, 3)]).items)
  expect stripes.map(it => (it.from % 12, it.months, it.shade))
    == [(0, 1, :partly_unprinted), (1, 2, :unprinted), (3, 1, :partly_missing)]
}

test "a ghost is drawn in its own gap, after a season cover that stands in a later month" {
  layout = layout_of([
    "Winter 1950 1 1", "Feb/Mar 1950 2 2", "Apr 1950 1 2", "Spring 1950 1 3", "Apr 1950 2 3",
    "Apr 1950 4", "May 1950 1 4",
  ])
  expect layout.items[3..7].map(item => wording.caption(item.thing)) == [
    "Vol. 1, No. 2 · Apr 1950",
    "Vol. 1, No. 3 · Spring 1950",
    "Missing: Vol. 2, No. 1 · March 1950",
    "Vol. 2, No. 3 · Apr 1950",
  ]
  expect layout.years()[0].months[2..6].map(month => month.label) == ["Apr", "Spr", "Mar", "Apr"]
}

test "two season covers that are pushed along to one month each keep their own label" {
  layout = layout_of([
    "March 1956, , 2",
    "Winter 1950, , 99999",
    "Dec/Jan 1955, , 0",
    "Winter/Spring 1957, 1, 99999",
    "Spring 1957, 2, 0",
    "Winter 1957, 2, 0",
  ])
  expect layout.years()[7].months[4..].map(month => month.label) == ["Win", "Spr", "Win"]
}
