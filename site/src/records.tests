// The list of records, and how they're kept.
import test_tabs { css, role }
import ./rules/fixtures { monthly }
import ./steps {
  count, ghost_numbers, mark_issue, mark_span, open_with, record_known, records, shelve,
}

with test_tabs

test "a known issue in a pause is set aside, and changes nothing" {
  tab = open_with(
    monthly(1950, 1, to: 5) + ["Sep 1950 1 6", "Oct 1950 1 7", "Nov 1950 1 8", "Dec 1950 1 9"]
  )
  record_known(tab, ["Jul 1950, 1, 20"])
  expect count(tab) == "100%: 9 of 9" and tab.count(css(".flag, .slip, .spine.known")) == 0
  expect tab.texts(role(:tab)) == ["Wanted 0", "Pauses 1", "Numbering 0", "Copies 9", "Records 1"]
  expect records(tab) == [
    "Vol. 1, No. 20 · Jul 1950 Known to exist||Set aside It falls between our Vol. 1, No. 5 (May 1950) and Vol. 1, No. 6 (Sep 1950), whose numbers follow each other.",
  ]
}

test "every record is listed with what became of it, whatever the span" {
  tab = open_with(["Jan 1950, 1, 1", "Aug 1950, 1, 8", "Jan 1951, 2, 1"])
  mark_issue(tab, "Vol. 1, No. 5")
  mark_span(tab, "October 1950", "November 1950", reason: "Flood")
  record_known(tab, ["Feb 1950, I, 2, Library", "Mar 1950, 1, 3", "Jul 1950, 9, 70"])
  tab.click("Found it: Vol. 1, No. 3")
  tab.click("Shelve it")
  shelve(tab, ["5 May 1950, 1, 5"])
  tab.click("Select 1951")
  expect records(tab) == [
    "Vol. 1, No. 5 · May 1950 Never printed||Contradicted Vol. 1, No. 5 (5 May 1950) has turned up under the mark.",
    "October 1950–November 1950 Nothing was printed|Flood|Stands",
    "Vol. I, No. 2 · Feb 1950 Known to exist|Library|Wanted",
    "Vol. 1, No. 3 · Mar 1950 Known to exist||Owned We have Vol. 1, No. 3 (Mar 1950).",
    "Vol. 9, No. 70 · Jul 1950 Known to exist||Set aside Its number is out of order for its date.",
  ]
}

test "a record is edited or removed from the list, and the copy that says the same is left alone" {
  tab = open_with(["Jan 1950, 1, 1", "May 1950, 1, 5"])
  mark_issue(tab, "Vol. 1, No. 2")
  record_known(tab, ["May 1950, 1, 5"])
  tab.click("Records 2")
  tab.click("Edit the record of Vol. 1, No. 5")
  tab.type(role(:field, "Date"), "June 1950")
  tab.type("Issue number", "6")
  tab.click("Save")
  expect count(tab) == "40%: 2 of 5"
  tab.click("Edit the mark on Vol. 1, No. 2 · February 1950")
  tab.type("Issue number", "3")
  tab.click("Save")
  expect ghost_numbers(tab) == ["2", "4"]
  tab.click(css(`.records [aria-label="Edit the record of Vol. 1, No. 6"]`))
  tab.click("Remove this record")
  expect count(tab) == "50%: 2 of 4" and tab.is_visible("Records 1")
}

test "a mark is still listed once the last copy has gone" {
  tab = open_with(["Jan 1950, 1, 1"])
  mark_span(tab, "March 1950", "March 1950")
  tab.click("Vol. 1, No. 1 · Jan 1950")
  tab.click("Edit Vol. 1, No. 1")
  tab.click("Remove this copy")
  expect tab.is_visible("The shelf is empty") and not tab.is_disabled("More")
  tab.click("Edit the mark on March 1950")
  tab.click("Remove this mark")
  expect tab.count(css("table")) == 0 and tab.is_disabled("More")
}

test "two tabs add records to one shelf, and neither can undo the other's" {
  first = open_with(["Jan 1950, 1, 1", "May 1950, 1, 5"])
  first.click(css("td .link", text: "Vol. 1, No. 2"))
  first.click(role(:button, "Never printed"))
  second = open_with(["Jun 1950, 1, 6"])
  record_known(second, ["Jul 1950, 1, 7"])
  first.click("Mark it")
  expect count(first) == "50%: 3 of 6" and count(second) == "50%: 3 of 6"
  expect second.is_disabled("Undo")
}

test "a download brings back each copy and record as what it was" {
  set_time_limit(120s)

  tab = open_with(monthly(1950, 3, from: 5) + monthly(1951, 4, to: 9))
  record_known(tab, ["Jan 1950, III, 01, County library", "Nov-Dec 1951, 4, 11-12"])
  mark_issue(tab, "Vol. 3, No. 2")
  mark_span(tab, "April 1950", "April 1950", reason: `Strike, says the "Minute Book"`)
  expect count(tab) == "77%: 17 of 22"
  tab.click("More")
  tab.click("Download copies and records")
  tab.add_file("copies.csv", "text/csv", tab.downloads()[0].body)

  for choice in ["Copies that we own", "Issues known to exist"] {
    tab.click("More")
    tab.click("Empty the shelf")
    expect tab.has_text(css("dialog"), "This removes 17 copies and 4 records.")
    tab.click("Empty it")
    expect tab.is_visible("The shelf is empty") and tab.count(css("table")) == 0

    tab.click("Paste the first copies")
    tab.click(choice)
    tab.type(css("input[type=file]"), "copies.csv")
    tab.click("Shelve 17 copies and 4 records")
    expect count(tab) == "77%: 17 of 22" and tab.is_visible("Copies 17")
    expect records(tab) == [
      "Vol. 3, No. 2 · February 1950 Never printed||Stands",
      `April 1950 Nothing was printed|Strike, says the "Minute Book"|Stands`,
      "Vol. III, No. 01 · Jan 1950 Known to exist|County library|Wanted",
      "Vol. 4, No. 11-12 · Nov-Dec 1951 Known to exist||Wanted",
    ]
  }
}
