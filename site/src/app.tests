import test_tabs { becomes_true, css, open_tab, role }
import ./steps { box, column, first_box, open_with, summary }

with test_tabs

test "the example fills a century, and a ghost spine explains itself" {
  tab = open_tab("/")
  expect tab.count(css(".bookend")) == 11 and tab.count(css(".bay")) == 100
  tab.click("Missing: Vol. 1, No. 5 · May 1921")
  expect tab.texts(css(".picked p")) == [
    "The shelf goes from Vol. I, No. 4 (April 1921) to Vol. I, No. 6 (June 1921). Both the dates and the numbers leave room for this issue.",
  ]

  tab.press("right")
  expect tab.texts(css(".picked h2")) == ["Vol. I, No. 6"]
  expect tab.is_focused(role(:button, "Vol. I, No. 6 · June 1921"))
  tab.press("end")
  expect tab.is_focused(role(:button, "Vol. 93, No. 4 · Winter 2020"))
  tab.click("Put it back")
  expect tab.count(css(".picked")) == 0
}

test "README.md's example shows what it says" {
  tab = open_tab("/")
  tab.click("Paste copies")
  tab.paste("One copy to a line", first_box.join("\n"))
  tab.click("Shelve 5 copies")
  expect summary(tab) == ["1950", "85% complete", "6 of 7 on the shelf, 1 missing"]
  expect tab.texts(role(:tab)) == ["Wanted 1", "Pauses 1", "Numbering 0", "Copies 5", "Records 0"]
  expect column(tab, 1) + column(tab, 2) == ["Vol. 1, No. 3", "March 1950"]
  tab.click("Pauses 1")
  expect tab.texts(css(".findings button"))
    == ["Paused for 3 months · Between May-June 1950 and October 1950"]
}

test "the page fits a phone" {
  tab = open_tab("/")
  tab.resize(360, 740)
  expect not tab.overflows_horizontally(css("html"))
}

test "saved text that can't be read is reported" {
  tab = open_tab("/")
  tab.store(:unsent, "catalog", `{"entries": 7}`)
  tab.reload()
  expect tab.is_visible("The shelf that was saved in this browser couldn't be read.")
}

test "a saved copy still opens, though its line would now be refused" {
  tab = open_tab("/")
  tab.store(:unsent, "catalog", `{"entries": [{"date": "1984, 5", "volume": "", "number": "2"}]}`)
  tab.reload()
  expect tab.is_visible("No. 2 · 1984, 5")
}

test "random clicks and keys break nothing" {
  set_time_limit(120s)

  open_with(box).run_random_steps(60)
}

test "the shelf scrolls to a finding that's picked from a list" {
  tab = open_tab("/")
  tab.click("Numbering 4")
  tab.click("A volume is skipped · January 1966")
  expect tab.is_focused(css(".slot-mistake"))
  expect becomes_true(1s, () => tab.is_visible("Vol. 39, No. 12 · December 1965"))
}
