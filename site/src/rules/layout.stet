// Lays a run out along one shelf, by decade, year and month. Widths are in pixels. They're worked
// out here so that the page can scroll to a year without measuring anything.
import ./books { Book, book_of, by_nearby_year }
import ./census { Census }
import ./dates { CoverDate, month_name, season_start }
import ./entries { Entry }
import ./gaps { Gap, Ghost }
import ./issues { Issue }
import ./marks { Mark, mark_over }
import ./rhythm { Rhythm }
import ./span { Span, whole_run }
import ./spines { Spine, places_of }

// A row of ghosts under one mark.
pub data Unprinted { mark: Mark, ghosts: List<Ghost>, contradicted_by: Entry? }

pub fn Unprinted.months(self) -> Span {
  Span { from: @ghosts[0].issue.date.month(), to: @ghosts[@ghosts.size - 1].issue.date.month() }
}

pub type Thing =
  | book(Book)
  | known(Book)
  | ghost(Ghost, between: (Entry, Entry))
  | unprinted(Unprinted)
  | pause(Gap, between: (Entry, Entry))
  | mistake(Gap, between: (Entry, Entry))

pub data Item { month: Int, thing: Thing }

// Things that share a label. A season has one of its own, so a month's `index` can come twice.
// `places` are positions in the layout's items.
pub data Month { index: Int, label: Text, places: List<Size>, width: Int }
pub data Year { key number: Int, months: List<Month>, left: Int, width: Int }
pub data Decade { key start: Int, years: List<Year> }
pub data Layout { items: List<Item>, decades: List<Decade> }

pub const bookend_width = 44
const least_month_width = 28
const least_year_width = 60
const year_padding = 14

table spine_width(rhythm: Rhythm) -> Int {
  :weekly      => 18
  :fortnightly => 22
  :monthly     => 28
  :bimonthly   => 32
  :quarterly   => 38
}

pub fn Thing.width(self) -> Int {
  match self {
    :book(book) | :known(book) => spine_width(book.spine.rhythm) * book.spine.printed.number.width()
    :ghost(ghost, _) => spine_width(ghost.rhythm)
    :unprinted(_) => 112
    :pause(_, _) => 84
    :mistake(_, _) => 18
  }
}

// Names a thing in a way that outlasts changes elsewhere on the shelf.
pub type Bookmark = book(Issue) | ghost(Issue) | pause_before(Issue) | mistake_before(Issue)

pub fn Thing.bookmark(self) -> Bookmark {
  match self {
    :book(book) => :book(book.spine.printed)
    :known(book) => :ghost(book.spine.counted())
    :ghost(ghost, _) => :ghost(ghost.issue)
    :unprinted(row) => :ghost(row.ghosts[0].issue)
    :pause(gap, _) => :pause_before(gap.after.printed)
    :mistake(gap, _) => :mistake_before(gap.after.printed)
  }
}

pub fn lay_out(census: Census, marks: [Mark] = []) -> Layout {
  run = whole_run(census) else return Layout { items: [], decades: [] }
  items = under_marks(items_of(census), marks, census)
  months = months_of(items)
  var decades = List<Decade>(), left = 0
  for number in run.first_year()..=run.last_year() {
    if decades.is_empty() or number % 10 == 0 {
      decades.push(Decade { start: number / 10 * 10, years: [] })
      left += bookend_width
    }

    own = months.filter(month => month.index / 12 == number)
    width = max(own.sum(month => month.width) + year_padding, least_year_width)
    decades[decades.size - 1].years.push(Year { number, months: own, left, width })
    left += width
  }

  Layout { items, decades }
}

pub fn Layout.years(self) -> List<Year> { @decades.flat_map(decade => decade.years) }

pub fn Layout.place_of(self, entry: Entry) -> Size? {
  @items.find_where(item => {
    item.thing is :book(book) | :known(book) and book.listings.any(it => it.entry == entry)
  })
}

// Whether a card that stands in an earlier year reaches into this one.
pub fn Layout.is_unprinted(self, year: Int) -> Bool {
  @items.any(item => {
    item.thing is :unprinted(row) and row.months().first_year() < year <= row.months().last_year()
  })
}

// A pause is in any span that it reaches into.
pub fn Layout.pauses_in(self, span: Span) -> List<Thing> {
  @items.filter_map(item => {
    :pause(gap, _) = item.thing else return none
    last = max(gap.resumed() - 1, item.month)
    if item.month <= span.to and span.from <= last { some(item.thing) } else { none }
  })
}

pub fn Layout.mistakes_in(self, span: Span) -> List<Thing> {
  @items
    .filter(item => span.has_month(item.month) and item.thing.is_mistake())
    .map(item => item.thing)
}

fn Thing.is_mistake(self) -> Bool {
  self is :mistake(_, _) or (self is :book(book) and book.spine.standing != :in_sequence)
}

fn items_of(census: Census) -> List<Item> {
  (run, own_places, nearby) =
    (census.whole, places_of(census.own.spines), by_nearby_year(census.holdings))
  known = Map.of(census.known, it => (it.spine.printed, it))
  var items = List<Item>(), next_gap = 0, opened = 0
  for spine in run.spines {
    book = known.get(spine.printed) else Book {
      ..book_of(spine, census.holdings, nearby),
      repeats: census.own.repeats[own_places[spine.printed]],
    }

    var month = spine.printed.date.month()

    // A season cover may stand after an issue or a ghost of a later month.
    if spine.printed.date.is_season() and items.last() is some(last) {
      month = max(month, last.month)
    }

    if run.gaps.get(next_gap) is some(gap) and gap.after.printed == spine.printed {
      month = max(month, gap.ghosts.last()?.issue.date.month() else month)
      before = known.get(gap.before.printed) else book_of(gap.before, census.holdings, nearby)
      items.append(items_in_gap(gap, (before.cover, book.cover), opened, month))
      next_gap += 1
    }

    thing: Thing = if known.has(spine.printed) { :known(book) } else { :book(book) }
    items.push(Item { month, thing })
    if spine.is_in_place() { opened = month }
  }

  // A stray can stand in the middle of a gap.
  items.sorted_by(item => item.month)
}

// Puts one card in place of each row of ghosts that's under one mark.
fn under_marks(take items: List<Item>, marks: [Mark], census: Census) -> List<Item> {
  var shown = List<Item>()
  for item in take items {
    if item.thing is :ghost(ghost, _) and mark_over(ghost, marks) is some(mark) {
      if edit shown.last() is some(last)
          and edit last.thing is :unprinted(row)
          and row.mark == mark {
        row.ghosts.push(ghost)
      } else {
        row = Unprinted { contradicted_by: mark.contradiction(census), mark, ghosts: [ghost] }
        shown.push(Item { month: item.month, thing: :unprinted(row) })
      }
    } else {
      shown.push(item)
    }
  }

  shown
}

// A ghost stays in its gap, though the season cover that `opened` it may stand in a later month.
fn items_in_gap(gap: Gap, between: (Entry, Entry), opened: Int, next_month: Int) -> List<Item> {
  var items = gap.ghosts.map(ghost => Item {
    month: max(ghost.issue.date.month(), opened),
    thing: :ghost(ghost, between),
  })

  if gap.is_pause() {
    items.push(Item {
      month: min(month_next_due(gap.before), gap.resumed()),
      thing: :pause(gap, between),
    })
  }

  if gap.is_mistake() {
    items.push(Item { month: next_month, thing: :mistake(gap, between) })
  }

  items
}

fn month_next_due(spine: Spine) -> Int {
  date = spine.widest().date
  if spine.rhythm.months > 0 {
    return max(date.month() + spine.rhythm.months, date.last_month() + 1)
  }

  CoverDate.on(date.last.plus_days(spine.rhythm.days) else date.last).month()
}

fn months_of(items: [Item]) -> List<Month> {
  List
    .filled_by(items.size, place => Size(place))
    .chunks_by(place => (items[place].month, items[place].month_due(), items[place].thing.season()))
    .map(own => {
      width = max(own.sum(place => items[place].thing.width()), least_month_width)
      last = items[own[own.size - 1]]
      Month { index: last.month, label: label_under(last, width), places: own, width }
    })
}

fn Item.month_due(self) -> Int {
  match @thing {
    :ghost(ghost, _) => ghost.issue.date.month()
    :unprinted(row) => row.months().from
    else => @month
  }
}

// The first month of its season, if it has one.
fn Thing.season(self) -> Int? {
  date = match self {
    :book(book) | :known(book) => book.spine.printed.date
    :ghost(ghost, _) => ghost.issue.date
    :unprinted(row) => row.ghosts[0].issue.date
    :pause(_, _) => return none
    :mistake(gap, _) => gap.after.printed.date
  }

  if date.is_season() { season_start(date.month()) } else { none }
}

// Names a season, or the last month too if there's more than one and there's room to say so.
fn label_under(item: Item, width: Int) -> Text {
  month = item.month_due()
  date: CoverDate? = match item.thing {
    :book(book) | :known(book) => book.spine.printed.date
    :ghost(ghost, _) => ghost.issue.date
    :unprinted(row) if row.ghosts is [only] => only.issue.date
    :unprinted(row) => CoverDate.over(month, row.months().to, :month)
    :pause(gap, _) => CoverDate.over(month, gap.resumed() - 1, :month)
    :mistake(_, _) => none
  }

  first = month_name(month).first_bytes(3)
  covered = date else return first
  if covered.precision == :season { return covered.describe().first_bytes(3) }
  if covered.last_month() == month or width < 2 * least_month_width { return first }
  if covered.last_month() - month >= 12 { return "From {first}" }
  "{first}–{month_name(covered.last_month()).first_bytes(3)}"
}
