// What the page shows of a monthly that names a season on some of its covers.
import test_tabs { css }
import ./rules/fixtures {
  five_years, monthly, with_long_summer, with_summer, with_summer_and_winter,
}
import ./steps { column, open_with, summary }

with test_tabs

test "a monthly's season covers have its color, and start no new rhythm" {
  tab = open_with(five_years(each(with_summer, with_summer_and_winter, with_long_summer)))
  expect tab.texts(css(".eras button")) == ["Monthly 1950–1954"]
  expect tab.count(css(".shelf .held.monthly")) == tab.count(css(".shelf .held")) > 0
}

test "a whole run with season covers has no pause and no finding" {
  (covers, count) = each((with_summer, 60), (with_summer_and_winter, 50), (with_long_summer, 50))
  tab = open_with(five_years(covers))
  expect summary(tab)
    == ["1950–1954", "100% complete", "{count} of {count} on the shelf, 0 missing"]
  expect tab.is_visible("Pauses 0") and tab.is_visible("Numbering 0")
}

test "a pause after a Summer issue begins in September" {
  rest = five_years(with_summer, without: ["Sep 1952", "Oct 1952", "Nov 1952", "Dec 1952"])
  tab = open_with(rest + ["Nov 1952, 3, 9", "Dec 1952, 3, 10"])
  expect summary(tab) == ["1950–1954", "100% complete", "58 of 58 on the shelf, 0 missing"]
  tab.click("Pauses 1")
  expect tab.texts(css(".findings button"))
    == ["Paused for 2 months · Between Summer 1952 and Nov 1952"]
  expect tab.texts(css(".month:has(.slot-pause) .month-name")) == ["Sep–Oct"]
}

test "an issue that's lost beside a season cover is wanted" {
  (covers, lost, count, wanted) = each(
    (with_summer, "June 1952", 60, "Vol. 3, No. 6 · June 1952"),
    (with_summer, "Sep 1952", 60, "Vol. 3, No. 9 · September 1952"),
    (with_summer_and_winter, "Oct 1952", 50, "Vol. 3, No. 8 · October 1952"),
    (with_summer_and_winter, "Nov 1952", 50, "Vol. 3, No. 9 · November 1952"),
  )
  tab = open_with(five_years(covers, without: [lost]))
  expect summary(tab)
    == ["1950–1954", "98% complete", "{count - 1} of {count} on the shelf, 1 missing"]
  expect (column(tab, 1) + column(tab, 2)).join(" · ") == wanted
  expect tab.is_visible("Pauses 0") and tab.is_visible("Numbering 0")
}

test "a lost Summer issue is wanted by both of its numbers" {
  tab = open_with(five_years(with_summer, without: ["Summer 1952"]))
  expect summary(tab) == ["1950–1954", "96% complete", "58 of 60 on the shelf, 2 missing"]
  expect column(tab, 1) == ["Vol. 3, No. 7", "Vol. 3, No. 8"]
}

test "June and Summer each have their own label, whether June is held or lost" {
  tab = open_with(five_years(with_summer, without: ["June 1952"]))
  year: List<Text> = ["Jan", "Feb", "Mar", "Apr", "May", "Jun", "Sum", "Sep", "Oct", "Nov", "Dec"]
  expect tab.texts(css(".month-name")) == year.repeat(5)
  expect tab.texts(css(`.month:has([aria-label*="No. 6 "]) .month-name`)) == year[5..6].repeat(5)
  expect tab.texts(css(`.month:has([aria-label*="No. 7-8"]) .month-name`)) == year[6..7].repeat(5)
}

test "a monthly that turns to seasons for good becomes a quarterly" {
  seasons = ["Spring", "Summer", "Autumn", "Winter"]
  later = List
    .filled_by(12, at => "{seasons[at % 4]} {1951 + at / 4}, {3 + at / 4}, {at % 4 + 1}")
    .filter(line => not line.starts_with("Summer 1952"))
  tab = open_with(monthly(1949, 1) + monthly(1950, 2) + later)
  expect summary(tab) == ["1949–1953", "97% complete", "35 of 36 on the shelf, 1 missing"]
  expect tab.texts(css(".eras button")) == ["Monthly 1949–1950", "Quarterly 1951–1953"]
  expect column(tab, 1) + column(tab, 2) == ["Vol. 4, No. 2", "Summer 1952"]
}

test "the issues that are lost between two of a monthly's season covers are wanted" {
  (covers, lost, counts, wanted) = each(
    (
      with_summer_and_winter,
      "Feb 1952, Mar 1952, Apr 1952, May 1952, June 1952",
      (45, 50, 90),
      "3:1 3:2 3:3 3:4 3:5",
    ),
    (with_summer_and_winter, "Sep 1952, Oct 1952, Nov 1952", (47, 50, 94), "3:7 3:8 3:9"),
    (
      with_summer,
      "Sep 1951, Oct 1951, Nov 1951, Dec 1951, Jan 1952, Feb 1952, Mar 1952, Apr 1952, May 1952, June 1952",
      (50, 60, 83),
      "2:9 2:10 2:11 2:12 3:1 3:2 3:3 3:4 3:5 3:6",
    ),
  )
  (held, expected, percent) = counts
  tab = open_with(five_years(covers, without: lost.split_text(", ")))
  expect summary(tab)[1..]
    == ["{percent}% complete", "{held} of {expected} on the shelf, {expected - held} missing"]
  expect column(tab, 1).join(" ").replace("Vol. ", "").replace(", No. ", ":") == wanted
  expect tab.texts(css(".eras button")) == ["Monthly 1950–1954"] and tab.is_visible("Numbering 0")
}

test "a quarterly spell between a monthly's season covers stays quarterly" {
  monthlies =
    five_years(with_summer_and_winter).filter(it => it.contains(" 1950") or it.contains(" 1951"))
  later = monthlies.map(it => it.replace("1950, 1,", "1954, 5,").replace("1951, 2,", "1955, 6,"))
  quarterlies = five_years("Spring 1, Summer 2, Autumn 3, Winter 4", without: ["Autumn 1952"])
    .filter(it => it.contains(" 1952") or it.contains(" 1953"))
  tab = open_with(monthlies + quarterlies + later)
  expect summary(tab) == ["1950–1955", "97% complete", "47 of 48 on the shelf, 1 missing"]
  expect column(tab, 1) + column(tab, 2) == ["Vol. 3, No. 3", "Autumn 1952"]
  expect tab.count(css(`.shelf :is([aria-label="1952"], [aria-label="1953"]) .held.quarterly`)) == 7
  expect tab.is_visible("Numbering 0")
}
