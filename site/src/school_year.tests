// What the page shows of an issue that's lost beside a summer's pause.
import test_tabs { css }
import ./rules/fixtures { school_years, without }
import ./steps { column, count, mark_span, open_with }

test "a lost June is asked for as June, and stays wanted once the summer is marked" with test_tabs {
  set_time_limit(120s)

  tab = open_with(without(school_years(), 29, 30))
  expect count(tab) == "98%: 49 of 50" and column(tab, 2) == ["June 1953"]
  tab.click("Ask the neighbors")
  expect tab.texts(css(".poster li")) == ["Vol. 3, No. 10 June 1953"]
  tab.click("Close")

  mark_span(tab, "July 1953", "August 1953")
  expect count(tab) == "98%: 49 of 50" and column(tab, 1) == ["Vol. 3, No. 10"]
  tab.type("From year", "1952")
  tab.type("From month", "September")
  tab.type("To year", "1953")
  tab.type("To month", "June")
  expect count(tab) == "90%: 9 of 10"
  tab.click("Found it: Vol. 3, No. 10")
  expect tab.value("Date") == "June 1953"
}
