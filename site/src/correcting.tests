import test_tabs { css, open_tab, role }
import ./steps { box, column, count, ghost_numbers, held_numbers, open_with, summary }

with test_tabs

test "an issue that turns up leaves the wanted list" {
  tab = open_with(box)
  tab.click("Found it: Vol. 4, No. 9")
  expect tab.value(role(:field, "Date")) == "December 1950"
  tab.type("Volume", " iv ")
  tab.click("Shelve it")
  expect column(tab, 1) == ["Vol. 4, No. 2", "Vol. 4, No. 10"]
  expect summary(tab) == ["1949–1951", "84% complete", "11 of 13 on the shelf, 2 missing"]
  expect tab.texts(css(".picked h2")) == ["Vol. iv, No. 9"]
}

test "a form that's left half filled changes nothing, and isn't carried over" {
  tab = open_with(box)
  tab.click("Found it: Vol. 4, No. 9")
  tab.type("Issue number", "9-")
  expect tab.is_disabled("Shelve it")
  tab.press("enter")
  tab.click("Cancel")
  expect ghost_numbers(tab) == ["2", "9", "10"]
  tab.click("Found it: Vol. 4, No. 2")
  expect tab.value("Issue number") == "2"
}

test "correcting a copy to a double fills both of its numbers" {
  tab = open_with(box)
  tab.click("Vol. IV, No. 8 · November 1950")
  tab.click("Edit Vol. IV, No. 8")
  tab.type("Issue number", "8 & 9")
  tab.click("Save")
  expect ghost_numbers(tab) == ["2", "10"] and tab.is_visible("Copies 10")
  expect tab.texts(css(".picked p")) == ["This double issue fills both of its numbers."]
}

test "removing one of two identical copies leaves the issue on the shelf" {
  tab = open_with(["Apr 1950 1 4", "May 1950 1 5", "May 1950 1 5", "Jun 1950 1 6"])
  tab.click("Vol. 1, No. 5 · May 1950")
  for left in ["4 5 6", "4 6"] {
    tab.click(css(".book-copies li:first-child button"))
    tab.click("Remove this copy")
    expect held_numbers(tab).join(" ") == left
  }

  expect ghost_numbers(tab) == ["5"] and tab.count(css(".picked")) == 0
}

test "changes to the example aren't saved" {
  tab = open_tab("/")
  tab.click("Found it: Vol. 1, No. 5")
  tab.click("Shelve it")
  expect ghost_numbers(tab)[0] == "10"
  tab.reload()
  expect tab.is_visible("Example") and ghost_numbers(tab)[0] == "5"
}

test "a date that's only a guess has to be read from the cover" {
  tab = open_with(["Jan 1950 1 1", "Feb 1950 1 2", "Feb 1953 1 4"])
  expect column(tab, 2) == ["Between February 1950 and February 1953"]
  expect column(tab, 3) == ["Date unsure"]
  tab.press_in("Found it: Vol. 1, No. 3", "enter")
  expect tab.value(role(:field, "Date")) == "" and tab.is_disabled("Shelve it")
}

test "so has a number that's only a guess" {
  tab = open_with([
    "Jan 1950, 1, 1", "Feb 1950, 1, 2", "Mar 1950, 1, 3", "May 1950, 1, 9", "Jun 1950, 1, 10",
    "Jul 1950, 1, 11",
  ])
  expect count(tab) == "85%: 6 of 7" and tab.is_visible("Numbering 1")
  expect column(tab, 1) + column(tab, 2) + column(tab, 3)
    == ["Vol. 1, No. 4", "April 1950", "Number unsure"]
  tab.click(css(".slot-mistake"))
  expect tab.texts(css(".picked h2")) == ["The numbering jumps"]
  expect tab.has_text(css(".picked p"), "The dates account for only 1 lost issue.")

  tab.click("Found it: Vol. 1, No. 4")
  expect ["Date", "Volume", "Issue number"].map(name => tab.value(role(:field, name)))
    == ["April 1950", "1", ""]
  expect tab.is_disabled("Shelve it")
  tab.type("Issue number", "4")
  expect not tab.is_disabled("Shelve it")
}
