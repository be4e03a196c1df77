import test_tabs { css, role }
import ./steps { box, column, open_with, shelve, summary }

with test_tabs

test "the whole run is selected at first, and a year's plate narrows it" {
  tab = open_with(box)
  expect summary(tab) == ["1949–1951", "76% complete", "10 of 13 on the shelf, 3 missing"]
  expect column(tab, 1) == ["Vol. 4, No. 2", "Vol. 4, No. 9", "Vol. 4, No. 10"]
  expect column(tab, 2) == ["October 1949", "December 1950", "January 1951"]

  tab.click("Select 1950")
  expect summary(tab) == ["1950", "75% complete", "3 of 4 on the shelf, 1 missing"]
  expect column(tab, 1) == ["Vol. 4, No. 9"]
  expect tab.texts(css(".month:not(.outside) .spine b")) == ["6", "7", "8", "9"]

  tab.click("Select the whole run")
  tab.click("Vol. 4, No. 10")
  expect tab.texts(css(".picked h2")) == ["Vol. 4, No. 10"]
}

test "a span with only a pause in it is complete, and wants nothing" {
  tab = open_with(box)
  tab.click("Select 1950")
  tab.type("To month", "November")
  expect summary(tab)
    == ["January 1950–November 1950", "100% complete", "3 of 3 on the shelf, 0 missing"]
  expect tab.is_visible("Nothing is missing from this span.")

  tab.type("From month", "June")
  tab.type("To month", "April")
  expect summary(tab) == ["April 1950", "No issue is known to have come out in this span."]
}

test "a span whose copies have gone gives way to the whole run" {
  tab = open_with(box)
  shelve(tab, ["May 1960, 4, 14"])
  tab.click("Select 1960")
  tab.click("Undo")
  expect summary(tab)[0] == "1949–1951" and tab.value("To year") == "1951"
}

test "pauses and numbering mistakes are listed with their reasons" {
  tab = open_with(box)
  expect tab.texts(role(:tab)) == ["Wanted 3", "Pauses 1", "Numbering 1", "Copies 10", "Records 0"]
  tab.click("Pauses 1")
  expect tab.texts(css(".findings div > *")) == [
    "Paused for 7 months · Between February 1950 and October 1950",
    "The shelf goes from Vol. IV, No. 6 (February 1950) to Vol. IV, No. 7 (October 1950). The numbering is unbroken, so nothing is wanted.",
  ]

  tab.click("Numbering 1")
  expect tab.texts(css(".findings div > *")) == [
    "Vol. IV, No. 2 · March 1951",
    "Its place suggests that Vol. 4, No. 12 was meant, so it counts as that.",
  ]
}

test "every list follows the span, and the copies are as entered" {
  tab = open_with(box)
  tab.click("Select 1949")
  expect tab.texts(role(:tab)) == ["Wanted 1", "Pauses 0", "Numbering 0", "Copies 4", "Records 0"]
  tab.click("Copies 4")
  expect column(tab, 2) == ["IV", "4", "IV", "IV"] and column(tab, 3) == ["01", "1", "3", "4/5"]

  tab.click("Select 1950")
  tab.type("From month", "September")
  expect tab.texts(role(:tab)) == ["Wanted 1", "Pauses 1", "Numbering 0", "Copies 2", "Records 0"]
}

test "the notice asks for just the span's missing issues" {
  tab = open_with(box)
  tab.type("The newsletter's name", "Parish Pump")
  tab.type("From year", "1950")
  tab.click("Ask the neighbors")
  tab.type("Whom to contact", "Ask for Ada.")
  expect tab.texts(css(".poster li"))
    == ["Vol. 4, No. 9 December 1950", "Vol. 4, No. 10 January 1951"]
  tab.click("Copy as text")
  expect tab.copied() == """
    We're missing 2 issues of Parish Pump from 1950–1951. Is one in your attic? We'd be glad to borrow it.

    - Vol. 4, No. 9: December 1950
    - Vol. 4, No. 10: January 1951

    Ask for Ada.
    """
}

test "an old span doesn't hide copies that have just been pasted" {
  tab = open_with(box)
  tab.click("Select 1949")
  shelve(tab, ["May 1951, 4, 14"])
  expect summary(tab) == ["1949–1951", "78% complete", "11 of 14 on the shelf, 3 missing"]
  expect tab.attribute(css(".bar div"), "style") == "width: 78%;"
}

test "a combined issue fills all of its numbers, and its card says so" {
  tab = open_with(["May 1950, 1, 5", "Jun-Aug 1950, 1, 6-8", "Sep 1950, 1, 9"])
  expect summary(tab) == ["1950", "100% complete", "5 of 5 on the shelf, 0 missing"]
  tab.click("Vol. 1, No. 6-8 · Jun-Aug 1950")
  expect tab.texts(css(".picked p")) == ["This combined issue fills all 3 of its numbers."]
}

test "a second copy of a double issue, dated by its other month, fills nothing extra" {
  tab = open_with([
    "Apr 1950, 1, 4", "May 1950, 1, 5", "Jun 1950, 1, 6", "Aug 1950, 1, 7-8", "Jul 1950, 1, 7-8",
    "Nov 1950, 1, 11", "Dec 1950, 1, 12",
  ])
  expect summary(tab) == ["1950", "77% complete", "7 of 9 on the shelf, 2 missing"]
  expect tab.texts(role(:tab)) == ["Wanted 2", "Pauses 0", "Numbering 0", "Copies 7", "Records 0"]
  expect column(tab, 1) == ["Vol. 1, No. 9", "Vol. 1, No. 10"]
  tab.click("Vol. 1, No. 7-8 · Jul 1950")
  expect tab.texts(css(".book-copies span:first-child"))
    == ["Vol. 1, No. 7-8 · Aug 1950", "Vol. 1, No. 7-8 · Jul 1950"]
}

test "a No. 1 that carries the old year is flagged, and isn't wanted" {
  tab = open_with([
    "Oct 1950, 2, 10", "Nov 1950, 2, 11", "Dec 1950, 2, 12", "Jan 1950, 3, 1", "Feb 1951, 3, 2",
    "Mar 1951, 3, 3",
  ])
  expect summary(tab) == ["1950–1951", "100% complete", "6 of 6 on the shelf, 0 missing"]
  expect tab.texts(role(:tab)) == ["Wanted 0", "Pauses 0", "Numbering 1", "Copies 6", "Records 0"]
  tab.click("Numbering 1")
  expect tab.texts(css(".findings button")) == ["Vol. 3, No. 1 · Jan 1950"]
}
