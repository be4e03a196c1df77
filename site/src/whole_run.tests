// What the page counts as the whole run.
import test_tabs { css }
import ./steps { column, count, open_with, record_known, shelve }

with test_tabs

const january = "January 1951, 1, 1"
const winter = "Winter 1950-51, 1, 2"
const spring: List<Text> = ["March 1951, 1, 3", "April 1951, 1, 4", "May 1951, 1, 5"]

test "the oldest copy stays in the whole run when a January issue stands before it" {
  tab = open_with([winter] + spring)
  expect count(tab) == "100%: 4 of 4"
  record_known(tab, [january])
  expect count(tab) == "80%: 4 of 5" and tab.is_visible("Copies 4")
  shelve(tab, [january])
  expect count(tab) == "100%: 5 of 5"
}

test "a known winter that stands after our January is wanted" {
  tab = open_with([january] + spring)
  record_known(tab, [winter])
  expect count(tab) == "80%: 4 of 5" and column(tab, 1) == ["Vol. 1, No. 2"]
  tab.click("Ask the neighbors")
  expect tab.texts(css(".poster li")) == ["Vol. 1, No. 2 Winter 1950–51"]
}
