// What the page tests share.
import test_tabs { BrowserTab, css, open_tab, role }

// A monthly with a duplicate, a loss, a double, a pause, two more losses and a misprint.
pub const box: List<Text> = [
  "September 1949, IV, 01",
  "September 1949, 4, 1, Attic",
  "November 1949, IV, 3",
  "Dec 1949-Jan 1950, IV, 4/5",
  "February 1950, IV, 6",
  "October 1950, IV, 7",
  "November 1950, IV, 8",
  "February 1951, IV, 11",
  "March 1951, IV, 2",
  "April 1951, IV, 13",
]

// The example in README.md, with a loss, a double and a pause.
pub const first_box: List<Text> = [
  "January 1950, 1, 1",
  "February 1950, 1, 2",
  "April 1950, 1, 4",
  "May-June 1950, 1, 5-6",
  "October 1950, 1, 7",
]

pub fn shelve(tab: BrowserTab, lines: [Text]) {
  tab.click("Paste copies")
  tab.paste("One copy to a line", lines.join("\n"))
  tab.click(css("dialog .primary"))
}

pub fn open_with(lines: [Text]) -> BrowserTab {
  tab = open_tab("/")
  shelve(tab, lines)
  tab
}

pub fn held_numbers(tab: BrowserTab) -> List<Text> { tab.texts(css(".spine.held b")) }

pub fn ghost_numbers(tab: BrowserTab) -> List<Text> { tab.texts(css(".spine.lost b")) }

// The selected span, its percentage and its counts.
pub fn summary(tab: BrowserTab) -> List<Text> { tab.texts(css(".summary > :is(h2, p)")) }

pub fn column(tab: BrowserTab, number: Int) -> List<Text> {
  tab.texts(css("tbody td:nth-child({number})"))
}

pub fn record_known(tab: BrowserTab, lines: [Text]) {
  tab.click("Paste copies")
  tab.click("Issues known to exist")
  tab.paste("One copy to a line", lines.join("\n"))
  tab.click(css("dialog .primary"))
}

// The percentage and the counts, as in "80%: 17 of 21".
pub fn count(tab: BrowserTab) -> Text {
  "{tab.texts(css(".percent strong"))[0]}: {tab.texts(css(".tally"))[0].cut_text(" on the").0}"
}

// Selects the months, each written as in "April 1950", and marks them.
pub fn mark_span(tab: BrowserTab, from: Str, to: Str, reason: Str = "") {
  for (end, date) in [("From", from), ("To", to)] {
    (month, year) = date.cut(' ')
    tab.type("{end} year", year else panic("a date needs a year"))
    tab.type("{end} month", month)
  }

  tab.click(role(:button, "Nothing was printed"))
  tab.type("Reason", reason)
  tab.click("Mark it")
  tab.click("Select the whole run")
}

// Marks an issue that's on the wanted list.
pub fn mark_issue(tab: BrowserTab, label: Str) {
  tab.click(css("td .link", text: label))
  tab.click(role(:button, "Never printed"))
  tab.click("Mark it")
}

// Each record's subject and kind, its note, and its status.
pub fn records(tab: BrowserTab) -> List<Text> {
  tab.click(css("[role=tab]:last-child"))
  tab.texts(css("tbody td:nth-child(-n + 3)")).chunks(3).map(row => row.join("|"))
}
