// Where on the shelf the volunteer is looking.
import ./collection
import ./rules/layout { Bookmark, bookend_width }
import ./rules/span { Span }

var bookmark: Bookmark? = none

// The place of the thing that's been pulled out, unless it has since left the shelf.
pub live picked = collection.shelf.items.find_where(item => item.thing.bookmark() == @bookmark)

pub fn pick(place: Size) { @bookmark = collection.shelf.items[place].thing.bookmark() }

pub fn put_back() { @bookmark = none }

// Pulls a thing out, and brings it into view.
pub fn go_to(target: Bookmark) {
  @bookmark = target
  place = @picked else return
  Window.scroll_into_view("shelf")
  Window.focus("slot-{place}")
}

var chosen: Span? = none

pub live whole =
  Span.of_years(collection.years.first()?.number else 0, collection.years.last()?.number else 0)

// The shelf may have shrunk since the span was chosen.
pub live selected = @chosen?.within(@whole) else @whole

pub fn select(months: Span) {
  @chosen = if months == @whole { none } else { months }
}

pub fn select_all() { @chosen = none }

pub fn select_and_show(months: Span) {
  select(months)
  show_year(@selected.first_year())
}

pub fn show_year(number: Int) {
  year = collection.years.first_where(it => it.number == number) else return
  Window.scroll("shelf", year.left - bookend_width, 0)
}
