import test_tabs { BoundingBox, BrowserTab, css, open_tab }
import ./steps { box, open_with }
import ./views/notice { Printer }

with test_tabs

// About what's left of an A4 sheet inside its margins, in pixels.
const sheet_width = 720
const sheet_height = 1040

fn print_preview(tab: BrowserTab) {
  tab.resize(sheet_width, sheet_height)
  tab.set_printing(true)
}

fn bottom_of(area: BoundingBox) -> F64 { area.y + area.height }

type FakePrinter { jobs: Int = 0 }

FakePrinter is Printer {
  fn print(edit self) { @jobs += 1 }
}

test "Print prints once, and leaves the notice open" with Printer = FakePrinter {} {
  tab = open_with(box)
  tab.click("Ask the neighbors")
  expect Printer.jobs == 0
  tab.click("Print")
  expect Printer.jobs == 1 and tab.is_visible(css(".poster"))
}

test "a short notice is printed by itself, on one sheet" {
  tab = open_with(box)
  tab.type("The newsletter's name", "Parish Pump")
  tab.type("From year", "1950")
  tab.click("Ask the neighbors")
  tab.type("Whom to contact", "Ask for Ada.")
  print_preview(tab)
  expect tab.texts(css("main")) == [
    [
      "Wanted",
      "We're missing 2 issues of Parish Pump from 1950–1951.",
      "Is one in your attic? We'd be glad to borrow it.",
      "Ask for Ada.",
      "Vol. 4, No. 9 December 1950",
      "Vol. 4, No. 10 January 1951",
    ].join(" "),
  ]
  expect not tab.is_visible(css("button, input, svg"))
  expect tab.bounding_box(css("html")).height <= F64(sheet_height)
  expect bottom_of(tab.bounding_box(css(".notice"))) <= F64(sheet_height)

  tab.set_printing(false)
  expect tab.is_visible("Print") and tab.is_visible(css(".shelf"))
}

test "a long notice runs on past its first sheet, with no line cut off or covered" {
  tab = open_tab("/")
  expect tab.is_visible("Wanted 89")
  tab.click("Ask the neighbors")
  print_preview(tab)

  notice = tab.bounding_box(css(".notice"))
  expect notice.x >= 0.0 and notice.x + notice.width <= F64(sheet_width)
  expect notice.y == 0.0 and notice.height > F64(sheet_height)
  expect tab.bounding_box(css("html")).height <= notice.height

  lines = tab.bounding_boxes(css(".poster li"))
  expect lines.size == 75
  for at, line in lines {
    expect notice.x <= line.x and line.x + line.width <= notice.x + notice.width
    expect notice.y <= line.y and bottom_of(line) <= bottom_of(notice)
    expect not lines[..at].any(earlier => earlier.overlaps(line))
  }
}

test "without the notice, it's the page that's printed" {
  tab = open_with(box)
  print_preview(tab)
  expect tab.is_visible(css(".shelf")) and tab.is_visible("Vol. 4, No. 9")
}
