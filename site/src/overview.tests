import test_tabs { BrowserTab, becomes_true, css, open_tab, role }
import ./rules/fixtures { monthly }
import ./steps { box, column, open_with, shelve, summary }

with test_tabs

// Each stripe of a kind, as its year, its first month from 0, and its length.
fn stripes(tab: BrowserTab, kind: Str) -> List<Text> {
  List.filled_by(tab.count(css("rect.{kind}")), at => {
    stripe = css("rect:nth-child({at + 1} of .{kind})")
    ["x", "y", "height"].map(name => tab.attribute(stripe, name) else "").join(" ")
  })
}

test "the calendar marks each month for what it was" {
  tab = open_with(box)
  expect stripes(tab, "missing") == ["1949 9 1", "1950 11 1", "1951 0 1"]
  expect stripes(tab, "paused") == ["1950 2 7"]
  expect stripes(tab, "mistake") == ["1951 2 1"]
  expect stripes(tab, "monthly")
    == ["1949 8 1", "1949 10 2", "1950 0 2", "1950 9 2", "1951 1 1", "1951 3 1"]
}

test "a weekly's month can be partly missing" {
  tab = open_with(["1950-01-21 1 3", "1950-01-28 1 4", "1950-03-11 1 10"])
  expect stripes(tab, "missing") == ["1950 1 1"] and stripes(tab, "partly_missing") == ["1950 2 1"]
}

test "a month that's lost from a season is missing, and the cover has the rest" {
  tab = open_with(monthly(1950, 1, to: 5) + ["Summer 1950, 1, 7-8"] + monthly(1950, 1, from: 9))
  expect stripes(tab, "missing") == ["1950 5 1"]
  expect stripes(tab, "monthly") == ["1950 0 5", "1950 6 6"]
}

test "a drag selects years in either direction, and ends when it's let go" {
  tab = open_with(box)
  tab.point_at(css(".calendar"), 1951.5, 6.0)
  tab.pointer_down()
  tab.point_at(css(".calendar"), 1950.2, 6.0)
  tab.pointer_up()
  tab.point_at(css(".calendar"), 1949.5, 6.0)
  expect summary(tab) == ["1950–1951", "75% complete", "6 of 8 on the shelf, 2 missing"]
  expect tab.value("First year") == "1950" and stripes(tab, "veil") == ["1949 0 12"]
}

test "a drag that's interrupted leaves the span as it was" {
  tab = open_with(box)
  tab.click("Select 1949")
  tab.point_at(css(".calendar"), 1951.5, 6.0)
  tab.pointer_down()
  expect summary(tab)[0] == "1951"
  tab.fire_event(css(".calendar"), "pointercancel")
  expect summary(tab)[0] == "1949"
}

test "the slider selects years from the keyboard" {
  tab = open_with(box)
  tab.press_in("Last year", "left")
  expect summary(tab) == ["1949–1950", "77% complete", "7 of 9 on the shelf, 2 missing"]
}

test "an era or a decade can be selected, and the shelf scrolls to it" {
  tab = open_tab("/")
  expect tab.texts(css(".eras button"))
    == ["Monthly 1921–1925", "Weekly 1926–1931", "Monthly 1932–1979", "Quarterly 1980–2020"]
  tab.click("Weekly 1926–1931")
  expect summary(tab)[0] == "1926–1931" and summary(tab)[2].contains(" of 313 ")
  expect becomes_true(1s, () => tab.count(css(`.track [style*="margin-left: 5%"]`)) == 1)
  tab.click(role(:button, "2010s"))
  expect summary(tab) == ["2010–2019", "100% complete", "40 of 40 on the shelf, 0 missing"]
  expect becomes_true(1s, () => tab.is_visible("Vol. 83, No. 1 · Spring 2010"))
}

test "one copy is too few to tell the rhythm" {
  tab = open_with(["March 1950, 1, 3"])
  expect summary(tab) == ["1950", "100% complete", "1 of 1 on the shelf, 0 missing"]
  expect tab.texts(css(".eras")) == ["There are too few copies to tell the rhythm."]
}

test "a two-monthly and a fortnightly are named, and their losses dated" {
  (lines, era, due) = each(
    (
      "Jan 1950, 1, 1\nMar 1950, 1, 2\nMay 1950, 1, 3\nSep 1950, 1, 5\nNov 1950, 1, 6",
      "Every two months 1950",
      "July 1950",
    ),
    (
      "7 Jan 1950, 1, 1\n21 Jan 1950, 1, 2\n4 Feb 1950, 1, 3\n4 Mar 1950, 1, 5",
      "Fortnightly 1950",
      "18 February 1950",
    ),
  )
  tab = open_with([lines])
  expect tab.texts(css(".eras button")) == [era]
  expect column(tab, 1) + column(tab, 2) == ["Vol. 1, No. 4", due]
}

test "a paper that's dated by seasons is a quarterly, however few copies there are" {
  seasons = ["Spring", "Summer", "Autumn", "Winter"]
  whole = List.filled_by(8, at => "{seasons[at % 4]} {1953 + at / 4}, {5 + at / 4}, {at % 4 + 1}")
  springs: List<Text> = ["Spring 1951, 3, 1", "Spring 1952, 4, 1"]
  tab = open_with(monthly(1949, 1) + monthly(1950, 2) + springs + whole)
  expect summary(tab) == ["1949–1954", "85% complete", "34 of 40 on the shelf, 6 missing"]
  expect tab.texts(css(".eras button")) == ["Monthly 1949–1950", "Quarterly 1951–1954"]
  expect column(tab, 1) == List.filled_by(6, at => "Vol. {3 + at / 3}, No. {2 + at % 3}")
  expect column(tab, 2) == [
    "Summer 1951", "Autumn 1951", "Winter 1951–52", "Summer 1952", "Autumn 1952", "Winter 1952–53",
  ]
}

test "a short run's years are no wider than the cap, and a long run's fill the page" {
  tab = open_tab("/")
  expect tab.bounding_box(css(".calendar")).width > 0.85 * tab.bounding_box(css(".overview")).width
  shelve(tab, monthly(1950, 1))
  expect tab.bounding_box(css(".calendar")).width == 64.0
  shelve(tab, monthly(1952, 3))
  expect tab.bounding_box(css(".calendar")).width == 192.0
  expect tab.bounding_box(css(".axis")).width == 192.0
}
