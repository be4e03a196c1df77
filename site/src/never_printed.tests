// Marking issues, or months, as never printed.
import test_tabs { BrowserTab, css, open_tab, role }
import ./rules/fixtures { monthly }
import ./steps {
  column, count, first_box, ghost_numbers, mark_issue, mark_span, open_with, record_known, records,
  shelve,
}

with test_tabs

fn open_wartime() -> BrowserTab {
  before = monthly(1937, 1) + monthly(1938, 2) + monthly(1939, 3, to: 9)
  open_with(before + monthly(1946, 10) + monthly(1947, 11))
}

fn cards(tab: BrowserTab) -> List<Text> { tab.texts(css(".unprinted-card > :not(i, :empty)")) }

test "one card stands for a wartime closure's ghosts, also after a reload" {
  tab = open_wartime()
  expect count(tab) == "43%: 57 of 132"
  mark_span(tab, "October 1939", "December 1945", reason: "Closed for the war")
  for _ in 0..2 {
    expect count(tab) == "100%: 57 of 57" and tab.is_visible("Wanted 0")
    expect cards(tab) == ["75 issues", "Closed for the war"] and ghost_numbers(tab).is_empty()
    expect tab.count(css("rect.unprinted")) == 7 and tab.count(css("rect.missing")) == 0
    expect tab.texts(css(".silent")) == List.filled(6, Text("Nothing was printed"))
    tab.reload()
  }

  expect tab.has_text(css(".key"), "Never printed")
}

test "ghosts outside a mark's months are still wanted, and Undo takes the mark away" {
  tab = open_wartime()
  mark_span(tab, "January 1940", "December 1945")
  expect count(tab) == "95%: 57 of 60"
  expect column(tab, 1) == ["Vol. 3, No. 10", "Vol. 3, No. 11", "Vol. 3, No. 12"]
  tab.click("Ask the neighbors")
  expect tab.texts(css(".poster li")) == ["Vol. 3, Nos. 10 to 12 October 1939 to December 1939"]
  tab.click("Close")
  tab.click("Undo")
  expect count(tab) == "43%: 57 of 132"
}

test "an issue that turns up under a mark contradicts it, and stands between two cards" {
  tab = open_wartime()
  mark_span(tab, "October 1939", "December 1945", reason: "War")
  if each(true, false) {
    shelve(tab, ["Jun 1942, 6, 6"])
    expect count(tab) == "100%: 58 of 58"
  } else {
    record_known(tab, ["Jun 1942, 6, 6"])
    expect count(tab) == "98%: 57 of 58" and column(tab, 1) == ["Vol. 6, No. 6"]
  }

  expect cards(tab) == ["32 issues", "War", "Contradicted", "42 issues", "War", "Contradicted"]
  expect tab.count(css(".bay:has(.slot-unprinted) .spine:not(.lost)")) == 10
}

test "one of a weekly's issues is marked, and then turns up" {
  days = [
    "01-07", "01-14", "01-21", "01-28", "", "", "02-18", "02-25", "03-04", "03-11", "03-18",
    "03-25",
  ]
  lines =
    List.filled_by(12, at => if days[at].is_empty() { "" } else { "1950-{days[at]}, 1, {at + 1}" })
  tab = open_with(lines)
  expect count(tab) == "83%: 10 of 12"
  mark_issue(tab, "Vol. 1, No. 5")
  expect count(tab) == "90%: 10 of 11" and tab.texts(css(".picked .badge")) == ["Never printed"]
  expect column(tab, 1) == ["Vol. 1, No. 6"] and column(tab, 2) == ["11 February 1950"]
  shelve(tab, ["4 Feb 1950, 1, 5"])
  expect count(tab) == "91%: 11 of 12" and cards(tab).is_empty()
  expect records(tab)[0].contains("|Contradicted Vol. 1, No. 5 (4 Feb 1950)")
}

test "a card's mark can be changed or removed" {
  tab = open_with(["Jan 1950, 1, 1", "Jun 1950, 1, 6"])
  mark_span(tab, "February 1950", "May 1950")
  tab.click(css(".slot-unprinted"))
  tab.click("Edit the mark on February 1950–May 1950")
  tab.type("Reason", " Flood ")
  tab.type("Months", "February 1950 to Mach 1950")
  expect tab.is_disabled("Save")
  tab.type("Months", "February 1950 to March 1950")
  tab.click("Save")
  expect ghost_numbers(tab) == ["4", "5"]
  expect tab.texts(css(".picked p")) == ["Flood", "A mark keeps 2 issues here off the wanted list."]
  tab.click("Edit the mark on February 1950–March 1950")
  tab.click("Remove this mark")
  expect ghost_numbers(tab) == ["2", "3", "4", "5"]
}

test "months that run backward can't be marked" {
  tab = open_with(first_box)
  tab.click(role(:button, "Nothing was printed"))
  tab.type("Months", "July 1950 to April 1950")
  expect tab.texts(css("dialog [role=status]"))
    == ["The months should look like October 1939 to December 1945, or April 1950."]
  expect tab.is_disabled("Mark it")
}

test "two issue numbers can't be marked as one" {
  tab = open_with(first_box)
  tab.click("Missing: Vol. 1, No. 3 · March 1950")
  tab.click(role(:button, "Never printed"))
  tab.type("Issue number", "3-4")
  expect tab.texts(css("dialog [role=status]")) == ["A mark is for one issue number, such as 7."]
  expect tab.is_disabled("Mark it")
}

test "a mark on the example isn't carried over to the society's own shelf" {
  tab = open_tab("/")
  mark_issue(tab, "Vol. 1, No. 5")
  expect cards(tab) == ["1 issue"] and tab.is_visible("Example")
  shelve(tab, ["Apr 1921, 1, 4", "Jun 1921, 1, 6"])
  expect ghost_numbers(tab) == ["5"]
}
