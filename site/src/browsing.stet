// Where on the shelf the volunteer is looking.
import ./collection
import ./rules/layout { Bookmark, Year, bookend_width }
import ./rules/span { Span, whole_run }
import ./rules/entries { Entry }

var bookmark: Bookmark? = none

// The place of the thing that's been pulled out, unless it has since left the shelf.
pub live picked = collection.shelf.items.find_where(item => item.thing.bookmark() == @bookmark)

pub fn pick(place: Size) { @bookmark = collection.shelf.items[place].thing.bookmark() }

pub fn put_back() { @bookmark = none }

// Pulls a thing out, and brings it into view.
pub fn go_to(target: Bookmark) {
  @bookmark = target
  place = @picked else return
  Window.scroll_into_view("shelf")
  Window.focus("slot-{place}")
}

// Pulls out the issue that a copy belongs to, without taking the focus from a list.
pub fn show_copy(entry: Entry) {
  place = collection.shelf.place_of(entry) else return
  pick(place)
  year = collection.shelf.items[place].month / 12
  if not @years_in_view.any(it => it.number == year) { show_year(year) }
}

var chosen: Span? = none

pub live whole = whole_run(collection.census) else Span.of_years(0, 0)

// The shelf may have shrunk since the span was chosen.
pub live selected = @chosen?.within(@whole) else @whole

pub fn select(months: Span) {
  @chosen = if months == @whole { none } else { months }
}

pub fn select_all() { @chosen = none }

// The old span might hide some of them, or belong to the example.
pub fn show_new_copies(added: [Entry]) {
  select_all()
  show_copy(added.first() else return)
  put_back()
}

pub fn select_and_show(months: Span) {
  select(months)
  show_year(@selected.first_year())
}

pub fn show_year(number: Int) {
  year = collection.years.first_where(it => it.number == number) else return
  Window.scroll("shelf", year.left - bookend_width, 0)
}

var scrolled = 0
var window_width = Window.size().0

task follow_window {
  loop {
    await Window.wait_for(["resize"])
    @window_width = Window.size().0
  }
}

pub fn note_scroll(left: F64) { @scrolled = left.to_int_clamped(0, Int.max_value()) }

fn is_in_window(year: Year, margin: Int) -> Bool {
  year.left + year.width > @scrolled - margin and year.left < @scrolled + @window_width + margin
}

pub fn is_near_window(year: Year) -> Bool { is_in_window(year, @window_width) }

pub live years_in_view = collection.years.filter(year => is_in_window(year, -bookend_width))

// The one place on the shelf at which the Tab key stops.
pub live tab_stop = @picked
  else (@years_in_view.flat_map(year => year.months).flat_map(month => month.places).first() else 0)
