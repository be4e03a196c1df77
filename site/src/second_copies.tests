// What the page counts when two spines have the same number.
import test_tabs { css }
import ./rules/fixtures { monthly }
import ./steps { open_with, summary }

with test_tabs

test "a second copy with the wrong year is flagged, and adds nothing" {
  tab = open_with(monthly(1950, 1) + monthly(1951, 2) + ["Jun 1951, 1, 6"])
  expect summary(tab) == ["1950–1951", "100% complete", "24 of 24 on the shelf, 0 missing"]
  expect tab.count(css(".spine.held")) == 25 and tab.texts(css(".flag + .spine b")) == ["6"]
  tab.click("Select 1951")
  expect summary(tab) == ["1951", "100% complete", "12 of 12 on the shelf, 0 missing"]
  tab.click("Vol. 1, No. 6 · Jun 1951")
  expect tab.has_text(css(".picked p"), "so this one adds nothing to the count.")
  tab.click("Vol. 1, No. 6 · June 1950")
  expect tab.texts(css(".picked h2")) == ["Vol. 1, No. 6"]
    and tab.texts(css(".picked p")).is_empty()
}

test "a second copy doesn't make up for a lost issue" {
  lines =
    monthly(1950, 1, to: 2) + monthly(1950, 1, from: 4) + monthly(1951, 2) + ["Jun 1951, 1, 6"]
  expect summary(open_with(lines))
    == ["1950–1951", "95% complete", "23 of 24 on the shelf, 1 missing"]
}

test "a number that a double fills counts once, and the other copy is flagged" {
  lines =
    monthly(1950, 1, to: 6) + ["Jul 1950, 1, 7-8", "Aug 1950, 1, 8"] + monthly(1950, 1, from: 9)
  tab = open_with(lines)
  expect summary(tab) == ["1950", "100% complete", "12 of 12 on the shelf, 0 missing"]
  expect tab.texts(css(".flag + .spine b")) == ["8"] and tab.is_visible("Numbering 1")
  tab.click("Vol. 1, No. 8 · Aug 1950")
  expect tab.texts(css(".picked p"))
    == ["Another copy is counted as No. 8, so this one adds nothing to the count."]
}

test "of two doubles, the later says which of its numbers adds nothing" {
  tab = open_with(
    monthly(1950, 1, to: 6) + ["Jul 1950, 1, 7-8", "Sep 1950, 1, 8-9", "Oct 1950, 1, 10"]
  )
  expect summary(tab) == ["1950", "100% complete", "10 of 10 on the shelf, 0 missing"]
  tab.click("Vol. 1, No. 8-9 · Sep 1950")
  expect tab.has_text(css(".picked p"), "as No. 8, so this one adds nothing for that number.")
}

test "a single number that the editor used twice in a row counts twice" {
  later = ["Jun", "Jul", "Aug", "Sep", "Oct", "Nov", "Dec"]
  lines = List.filled_by(7, at => "{later[at]} 1950, 1, {5 + at}")
  tab = open_with(monthly(1950, 1, to: 5) + lines)
  expect summary(tab) == ["1950", "100% complete", "12 of 12 on the shelf, 0 missing"]
  expect tab.is_visible("Numbering 1") and tab.count(css(".flag")) == 0
}
