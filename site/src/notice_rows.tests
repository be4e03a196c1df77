// A row of wanted issues takes one line of the notice.
import test_tabs { BrowserTab, css, open_tab }
import ./rules/dates { month_name }
import ./rules/fixtures { monthly }
import ./steps { column, mark_issue, open_with, record_known, shelve }

with test_tabs

// The lines of the open notice, each as its numbers, a colon and its date.
fn lines(tab: BrowserTab) -> List<Text> {
  tab.texts(css(".poster li > *")).chunks(2).map(parts => parts.join(": "))
}

// Opens the notice, and returns its lines once it has checked the count and the copied text.
fn ask(tab: BrowserTab, issues: Int) -> List<Text> {
  tab.click("Ask the neighbors")
  expect tab.texts(css(".poster p"))[0].starts_with("We're missing {issues} issues of ")
  shown = lines(tab)
  tab.click("Copy as text")
  expect tab.copied()?.cut_text("\n\n").1 == shown.map(line => "- {line}").join("\n")
  shown
}

fn open_vol_1(numbers: [Int]) -> BrowserTab {
  open_with(numbers.flat_map(number => monthly(1950, 1, from: number, to: number)))
}

test "a lost box of six years takes seven lines" {
  before = monthly(1937, 1) + monthly(1938, 2) + monthly(1939, 3, to: 9)
  tab = open_with(before + monthly(1946, 10) + monthly(1947, 11))
  expect ask(tab, 75) == [
    "Vol. 3, Nos. 10 to 12: October 1939 to December 1939",
    "Vol. 4, Nos. 1 to 12: January 1940 to December 1940",
    "Vol. 5, Nos. 1 to 12: January 1941 to December 1941",
    "Vol. 6, Nos. 1 to 12: January 1942 to December 1942",
    "Vol. 7, Nos. 1 to 12: January 1943 to December 1943",
    "Vol. 8, Nos. 1 to 12: January 1944 to December 1944",
    "Vol. 9, Nos. 1 to 12: January 1945 to December 1945",
  ]
  tab.click("Close")

  // The table only draws the rows in view, and its count includes the heading.
  expect tab.is_visible("Wanted 75") and tab.attribute(css("table"), "aria-rowcount") == "76"
}

test "one or two in a row stay as they are" {
  tab = open_vol_1([1, 3, 6, 11, 12])
  shelve(tab, monthly(1951, 2))
  expect ask(tab, 7) == [
    "Vol. 1, No. 2: February 1950",
    "Vol. 1, No. 4: April 1950",
    "Vol. 1, No. 5: May 1950",
    "Vol. 1, Nos. 7 to 10: July 1950 to October 1950",
  ]
}

test "a row ends at an issue that was never printed, and at the end of the span" {
  tab = open_vol_1([1, 2, 11, 12])
  mark_issue(tab, "Vol. 1, No. 6")
  expect ask(tab, 7) == [
    "Vol. 1, Nos. 3 to 5: March 1950 to May 1950",
    "Vol. 1, Nos. 7 to 10: July 1950 to October 1950",
  ]
  tab.click("Close")
  tab.type("From month", "April")
  tab.type("To month", "September")
  expect ask(tab, 5) == [
    "Vol. 1, No. 4: April 1950",
    "Vol. 1, No. 5: May 1950",
    "Vol. 1, Nos. 7 to 9: July 1950 to September 1950",
  ]
}

test "a weekly's two dates have the line's whole width, on a phone and on paper" {
  tab = open_with([
    "7 January 1950, 1, 1",
    "14 January 1950, 1, 2",
    "21 January 1950, 1, 3",
    "28 January 1950, 1, 4",
    "4 March 1950, 1, 9",
    "11 March 1950, 1, 10",
    "18 March 1950, 1, 11",
    "25 March 1950, 1, 12",
  ])
  expect ask(tab, 4) == ["Vol. 1, Nos. 5 to 8: 4 February 1950 to 25 February 1950"]
  (width, is_printing) = each((390, false), (720, true))
  tab.resize(width, 800)
  tab.set_printing(is_printing)

  line = tab.bounding_box(css(".poster li"))
  (numbers, date) =
    (tab.bounding_box(css(".poster li b")), tab.bounding_box(css(".poster li span")))
  expect line.x >= 0.0 and line.x + line.width <= F64(width) and line.y + line.height <= 800.0
  expect date.x == line.x and date.width == line.width and not date.overlaps(numbers)
  expect date.height <= 2.0 * numbers.height
  expect not tab.overflows_horizontally(css(".notice, .poster, .poster li, .poster li > *"))
}

test "a row with no volume runs on into the next year" {
  held = List.filled_by(24, at => at).filter(at => not (111 <= 101 + at <= 115))
  tab = open_with(held.map(at => "{month_name(at)} {1950 + at / 12}, , {101 + at}"))
  expect ask(tab, 5) == ["Nos. 111 to 115: November 1950 to March 1951"]
}

test "known, ordinary and likely issues share a line" {
  tab = open_with(monthly(1951, 2))
  record_known(tab, ["Jan 1950, 1, 1", "Jun 1950, 1, 6"])
  expect Set.of(column(tab, 3)).size == 3
  expect ask(tab, 12) == ["Vol. 1, Nos. 1 to 12: January 1950 to December 1950"]
}

test "issues that are given as between two dates keep a line each" {
  tab = open_with(monthly(1950, 1, to: 3) + ["Oct 1950, 1, 7", "Nov 1950, 1, 8", "Dec 1950, 1, 9"])
  expect ask(tab, 3) == [
    "Vol. 1, No. 4: Between March 1950 and October 1950",
    "Vol. 1, No. 5: Between March 1950 and October 1950",
    "Vol. 1, No. 6: Between March 1950 and October 1950",
  ]
}

test "the made-up century's 89 issues take 75 lines" {
  set_time_limit(120s)

  shown = ask(open_tab("/"), 89)
  expect shown.size == 75 and shown.has("Vol. 44, Nos. 1 to 7: January 1969 to July 1969")
}

test "an open notice follows a copy that's shelved in another tab" {
  tab = open_vol_1([1, 2, 11, 12])
  expect ask(tab, 8) == ["Vol. 1, Nos. 3 to 10: March 1950 to October 1950"]
  shelve(open_tab("/"), ["Jun 1950, 1, 6"])
  expect lines(tab) == [
    "Vol. 1, Nos. 3 to 5: March 1950 to May 1950",
    "Vol. 1, Nos. 7 to 10: July 1950 to October 1950",
  ]
}
