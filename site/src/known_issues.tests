// Issues that are known to exist, and aren't in the boxes.
import test_tabs { css, open_tab, role }
import ./rules/fixtures { monthly }
import ./steps { column, count, ghost_numbers, open_with, record_known, records, shelve, summary }

with test_tabs

const from_may: List<Text> = monthly(1950, 3, from: 5) + monthly(1951, 4, to: 9)

test "known issues extend the run, and are wanted until they're found" {
  set_time_limit(120s)

  tab = open_with(from_may)
  expect count(tab) == "100%: 17 of 17"
  record_known(tab, ["Jan 1950, III, 01, County library"])
  expect count(tab) == "80%: 17 of 21" and ghost_numbers(tab) == ["2", "3", "4"]
  expect column(tab, 1) == ["Vol. III, No. 01", "Vol. 3, No. 2", "Vol. 3, No. 3", "Vol. 3, No. 4"]
  expect column(tab, 3)[..2] == ["Known to exist", "Dates and numbers agree"]

  record_known(tab, ["Nov-Dec 1951, 4, 11-12"])
  tab.reload()
  expect count(tab) == "70%: 17 of 24" and tab.is_visible("Copies 17")
  expect column(tab, 1)[4..] == ["Vol. 4, No. 10", "Vol. 4, No. 11-12"]
  expect tab.texts(css(".spine.known b")) == ["01", "11-12"]

  tab.click("Found it: Vol. III, No. 01")
  expect tab.value(role(:field, "Note")) == ""
  tab.click("Shelve it")
  expect count(tab) == "75%: 18 of 24" and column(tab, 1)[0] == "Vol. 3, No. 2"
  expect records(tab)[0].ends_with("|Owned We have Vol. III, No. 01 (Jan 1950).")
  tab.click("Edit Vol. III, No. 01")
  tab.click("Remove this copy")
  tab.click("Wanted 6")
  expect count(tab) == "70%: 17 of 24" and column(tab, 1)[0] == "Vol. III, No. 01"
}

test "a known issue's card has its note, and the notice has its numbers as entered" {
  tab = open_with(monthly(1950, 3, from: 2, to: 10))
  record_known(tab, ["Jan 1950, III, 01, County library", "Nov-Dec 1950, 3, 11 & 12"])
  tab.click("Vol. III, No. 01")
  expect tab.texts(css(".picked .badge")) == ["Known to exist"]
  expect tab.texts(css(".book-copies span")) == ["Vol. III, No. 01 · Jan 1950", "County library"]
  tab.click("Ask the neighbors")
  expect tab.texts(css(".poster p"))[0] == "We're missing 3 issues of our newsletter from 1950."
  expect tab.texts(css(".poster li"))
    == ["Vol. III, No. 01 January 1950", "Vol. 3, No. 11 & 12 November–December 1950"]
}

test "a library's whole list can be pasted, twice over" {
  june = each("Jun 1950, 1, 6", "Jun 1951, 1, 6")
  first = monthly(1950, 1, to: 2) + monthly(1950, 1, from: 4, to: 5) + monthly(1950, 1, from: 7)
  tab = open_with(first + [june] + monthly(1951, 2))
  for _ in 0..2 { record_known(tab, monthly(1950, 1) + monthly(1951, 2)) }
  expect count(tab) == "95%: 23 of 24"
  expect column(tab, 1) == ["Vol. 1, No. 3"] and column(tab, 3) == ["Known to exist"]
}

const without_may_and_june: List<Text> = monthly(1950, 1, to: 4) + monthly(1950, 1, from: 7, to: 8)

test "a double that's recorded twice is listed once, and counts as two missing" {
  tab = open_with(without_may_and_june)
  record_known(tab, ["May-June 1950, 1, 5-6", "May-June 1950, 1, 5-6"])
  expect count(tab) == "75%: 6 of 8" and column(tab, 1) == ["Vol. 1, No. 5-6"]
  tab.click("Vol. 1, No. 5-6")
  expect tab.has_text(css(".picked p"), "It counts as 2 missing. Its 2 records count as one.")
}

test "a record of one of a known double's numbers is set aside" {
  tab = open_with(without_may_and_june)
  record_known(tab, ["May 1950, 1, 5-6", "June 1950, 1, 6"])
  expect count(tab) == "75%: 6 of 8"
  expect records(tab) == [
    "Vol. 1, No. 5-6 · May 1950 Known to exist||Wanted",
    "Vol. 1, No. 6 · June 1950 Known to exist||Set aside Its number is counted with a double that's known to exist.",
  ]
}

test "a known issue shows how long the volumes ran" {
  tab = open_with([1, 2, 3, 4].flat_map(volume => monthly(1949 + volume, volume, to: 11)))
  expect count(tab) == "100%: 44 of 44" and tab.is_visible("Pauses 3")
  record_known(tab, ["Dec 1951, 2, 12"])
  expect count(tab) == "93%: 44 of 47" and tab.is_visible("Pauses 0")
  expect column(tab, 1) == ["Vol. 1, No. 12", "Vol. 2, No. 12", "Vol. 3, No. 12"]
  expect column(tab, 3).map(it => Text(it.cut(',').0)) == ["Likely", "Known to exist", "Likely"]

  tab.click("Vol. 2, No. 12")
  tab.click("Edit the record of Vol. 2, No. 12")
  tab.click("Remove this record")
  expect count(tab) == "100%: 44 of 44" and tab.is_visible("Pauses 3")
}

test "the choice is copies, unless known lines are still in the box" {
  tab = open_with(["May 1950, 1, 5"])
  record_known(tab, ["June 1950, 1, 6", "Jooly 1950, 1, 7"])
  tab.click("Close")
  tab.click("Paste copies")
  tab.type("One copy to a line", "July 1950, 1, 7")
  tab.click("Shelve 1 record")
  shelve(tab, ["August 1950, 1, 8"])
  expect count(tab) == "50%: 2 of 4"
}

test "known issues replace the example, and make a shelf with no copies" {
  tab = open_tab("/")
  record_known(tab, ["May 1950, 1, 5", "July 1950, 1, 7"])
  expect summary(tab) == ["1950", "0% complete", "0 of 3 on the shelf, 3 missing"]
  tab.click("Undo")
  expect tab.is_visible("The shelf is empty")
  tab.click("Redo")
  tab.click("More")
  tab.click("Empty the shelf")
  expect tab.has_text(css("dialog"), "This removes 2 records.")
  tab.click("Empty it")
  expect tab.is_visible("The shelf is empty")
}
