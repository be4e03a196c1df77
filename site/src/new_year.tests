// What the page shows of a cover such as "Dec/Jan 1951".
import test_tabs { css, open_tab }
import ./rules/fixtures { february_to_november, five_years }
import ./steps { column, open_with, summary }

with test_tabs

// Each volume ends with a Dec/Jan, which gives December's year plus `ahead`.
fn closing_with_it(ahead: Int, lost_volume: Int = 0) -> List<Text> {
  lasts = [1, 2, 3, 4, 5]
    .filter(volume => volume != lost_volume)
    .map(volume => "Dec/Jan {1949 + volume + ahead}, {volume}, 11")
  five_years(february_to_november(1)) + lasts
}

fn opening_with_it(without: [Str]) -> List<Text> {
  five_years("Dec/Jan 1, {february_to_november(2)}", without: without)
}

test "a Dec/Jan that closes its volume stands in that December, whichever year it gives" {
  ahead = each(0, 1)
  tab = open_with(closing_with_it(ahead))
  expect summary(tab) == ["1950–1954", "100% complete", "55 of 55 on the shelf, 0 missing"]
  expect tab.is_visible("Pauses 0") and tab.is_visible("Numbering 0")
  expect tab.texts(css(`[aria-label="1950"] .month:has([aria-label*="No. 11 "]) .month-name`))
    == ["Dec"]
  expect tab.count(css(`[aria-label="1950"] [aria-label^="Vol. 1, No. 11 "]`)) == 1
}

test "a lost Dec/Jan that closed its volume is wanted for that December" {
  tab = open_with(closing_with_it(each(0, 1), lost_volume: 3))
  expect summary(tab) == ["1950–1954", "98% complete", "54 of 55 on the shelf, 1 missing"]
  expect column(tab, 1) + column(tab, 2) == ["Vol. 3, No. 11", "December 1952"]
}

test "a Dec/Jan that opens its volume stands in the December before" {
  tab = open_with(opening_with_it([]))
  expect summary(tab) == ["1949–1954", "100% complete", "55 of 55 on the shelf, 0 missing"]
  expect tab.is_visible("Pauses 0") and tab.is_visible("Numbering 0")
  expect tab.texts(css(`[aria-label="1949"] .month-name`)) == ["Dec"]
}

test "a lost Dec/Jan that opened its volume is the only one wanted" {
  tab = open_with(opening_with_it(["Dec/Jan 1952"]))
  expect summary(tab) == ["1949–1954", "98% complete", "54 of 55 on the shelf, 1 missing"]
  expect column(tab, 1) == ["Vol. 3, No. 1"]
}

test "alone on the shelf, a Dec/Jan begins in the year that it gives" {
  tab = open_with(["Dec/Jan 1951, 1, 11"])
  expect tab.texts(css(".plate")) + tab.texts(css(".month-name")) == ["1951", "Dec"]
}

test "the preview doesn't say which December it is, unless the cover does" {
  tab = open_tab("/")
  tab.click("Paste copies")
  tab.type("One copy to a line", "Dec/Jan 1951, 1, 11\nDec/Jan 1951-52, 2, 11")
  expect tab.texts(css(".preview span:nth-child(2)"))
    == ["December–January 1951", "December 1951–January 1952"]
}
