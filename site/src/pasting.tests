import test_tabs { css, open_tab, role }
import ./rules/fixtures { in_volumes, months_from }
import ./steps { box, column, ghost_numbers, held_numbers, open_with, shelve }

with test_tabs

test "pasted copies replace the example, keep their printed numbers, and outlast a reload" {
  tab = open_tab("/")
  expect tab.is_visible("Example")
  shelve(tab, box)
  tab.type("The newsletter's name", "Parish Pump")
  tab.reload()
  expect not tab.is_visible("Example") and tab.value("The newsletter's name") == "Parish Pump"
  expect held_numbers(tab) == ["01", "3", "4/5", "6", "7", "8", "11", "2", "13"]
  expect ghost_numbers(tab) == ["2", "9", "10"]
  expect tab.texts(css(".flag + .spine b")) == ["2"]
  expect tab.texts(css(".bookend")) == ["1940s", "1950s"]
  expect tab.texts(css(".month-name"))[..7]
    == ["Sep", "Oct", "Nov", "Dec–Jan", "Feb", "Mar–Sep", "Oct"]
  expect tab.texts(css(".plate")) == ["1949", "1950", "1951"]
}

test "a line that can't be read is explained, and stays behind to be corrected" {
  tab = open_with(["May 1950, 1, 5", "Joon 1950, 1, 6"])
  expect tab.value("One copy to a line") == "Joon 1950, 1, 6"
  expect tab.has_text(css(".preview"), "The date should look like")
    and tab.is_disabled("Shelve 0 copies")
  tab.type("One copy to a line", "June 1950, 1, 6")
  tab.click("Shelve 1 copy")
  expect held_numbers(tab) == ["5", "6"] and tab.count(css("dialog")) == 0
}

test "closing the dialog by accident loses nothing" {
  tab = open_tab("/")
  tab.click("Paste copies")
  tab.type("One copy to a line", "May 1950, 1")
  tab.press("escape")
  expect tab.is_visible("Example")
  tab.click("Paste copies")
  expect tab.value("One copy to a line") == "May 1950, 1"
}

test "the browser asks before it throws away lines that aren't shelved yet" {
  tab = open_with(["May 1950, 1, 5", "Joon 1950, 1, 6"])
  tab.reload()
  expect tab.browser_messages() == ["Leave site?"]
}

test "a name that's typed over the example's is kept by the first paste" {
  tab = open_tab("/")
  tab.type("The newsletter's name", "Parish Pump")
  shelve(tab, ["May 1950, 1, 5"])
  expect tab.value("The newsletter's name") == "Parish Pump"
}

test "the browser asks before a reload just if the box has something in it, open or not" {
  (lines, last_step, asks) = each(
    ("May 1950, 1, 5", "Close", 1),
    ("May 1950, 1, 5", "One copy to a line", 1),
    ("May 1950, 1, 5", "Shelve 1 copy", 0),
    (" \n", "Close", 0),
  )
  tab = open_with(["April 1950, 1, 4"])
  tab.click("Paste copies")
  tab.type("One copy to a line", lines)
  tab.click(last_step)
  tab.reload()
  expect tab.browser_messages().size == asks
}

test "the first paste keeps a contact that was typed, and nothing of the example's" {
  set_time_limit(120s)

  tab = open_tab("/")
  tab.click("Select 1921")
  tab.click("Ask the neighbors")
  tab.type("Whom to contact", "Mrs. Oake")
  tab.click("Close")
  shelve(tab, box)
  tab.reload()
  expect tab.value("The newsletter's name") == "" and tab.is_visible("Copies 10")
  tab.click("Ask the neighbors")
  expect tab.value("Whom to contact") == "Mrs. Oake"
}

test "the volunteer says which way round a date in figures is" {
  tab = open_tab("/")
  tab.click("Paste copies")
  tab.type("One copy to a line", "1/2/1950, 1, 1\n3/2/1950, 1, 3")
  expect tab.texts(css(".preview span:nth-child(2)")) == ["1 February 1950", "3 February 1950"]
  tab.type("3/4/1923 means", "March 4")
  expect tab.texts(css(".preview span:nth-child(2)")) == ["2 January 1950", "2 March 1950"]
  tab.click("Shelve 2 copies")
  tab.reload()
  expect tab.is_visible("Missing: Vol. 1, No. 2 · February 1950")
}

test "a line that's corrected is read the same way round as the rest of its paste" {
  tab = open_with(["3/21/1923, 1, 11", "3/28/1923, 1, 12", "4/4/1923, 1, 13", "4/11/1923, 1, l4"])
  tab.type("One copy to a line", "4/11/1923, 1, 14")
  expect tab.texts(css(".preview span:nth-child(2)")) == ["11 April 1923"]
}

test "wherever a date is entered, it's read the same way round as those on the shelf" {
  (lines, expected) = each(
    ("3/14/1923, 1, 10\n3/28/1923, 1, 12\n4 April 1923, 1, 13", "11 May 1923"),
    ("14/3/1923, 1, 10\n28/3/1923, 1, 12\n4 April 1923, 1, 13", "5 November 1923"),
  )
  tab = open_with([lines])
  tab.reload()
  tab.click("Vol. 1, No. 13 · 4 April 1923")
  for opener in ["Edit Vol. 1, No. 13", "Found it: Vol. 1, No. 11"] {
    tab.click(opener)
    tab.type(role(:field, "Date"), "5/11/1923")
    expect tab.has_text(css("dialog form"), " · {expected}")
    tab.click("Cancel")
  }

  tab.click("Paste copies")
  tab.type("One copy to a line", "5/11/1923, 1, 18")
  expect tab.texts(css(".preview span:nth-child(2)")) == [expected]

  // A paste that only reads one way is still read that way.
  for date in ["5/18/1923", "18/5/1923"] {
    tab.type("One copy to a line", "{date}, 1, 19")
    expect tab.texts(css(".preview span:nth-child(2)")) == ["18 May 1923"]
  }
}

test "a box that's pasted twice fills nothing extra, and can be undone" {
  tab = open_with(box)
  shelve(tab, box)
  expect held_numbers(tab).size == 9 and ghost_numbers(tab) == ["2", "9", "10"]
  expect tab.count(css(".spine em")) == 9
  tab.click("Undo")
  expect tab.texts(css(".spine em")) == ["×2"]
  tab.click("Undo")
  expect tab.is_visible("The shelf is empty") and tab.is_disabled("Undo")
  tab.click("Redo")
  expect held_numbers(tab).size == 9
}

test "two tabs add to one shelf, and neither can undo the other's work" {
  first = open_with(["May 1950, 1, 5"])
  first.click("Paste copies")
  first.type("One copy to a line", "July 1950, 1, 7")
  second = open_with(["June 1950, 1, 6"])
  first.click("Shelve 1 copy")
  expect held_numbers(first) == ["5", "6", "7"] and held_numbers(second) == ["5", "6", "7"]
  expect second.is_disabled("Undo")
}

test "a download brings back a shelf that was emptied" {
  tab = open_with(box)
  tab.click("More")
  tab.click("Download copies and records")
  tab.click("More")
  tab.click("Empty the shelf")
  tab.click("Empty it")
  expect tab.is_visible("The shelf is empty")

  tab.add_file("copies.csv", "text/csv", tab.downloads()[0].body)
  tab.click("Paste the first copies")
  tab.type(css("input[type=file]"), "copies.csv")
  tab.click("Shelve 10 copies")
  expect held_numbers(tab) == ["01", "3", "4/5", "6", "7", "8", "11", "2", "13"]
}

test "a line that's dated only by a year stays behind, and asks for a month or a season" {
  refused = "1984, 5, 2\n1984\t5\t2\n1984, 5, 2, Box 4\n1984\t5\t2\tBox 4\n1992, 13, 1"
  dated = "March 14, 1923, 1, 9\n1923-04, 1, 10\n5/1923, 1, 11\nJune, 1923, 1, 12"
  tab = open_with([refused, dated])
  expect tab.value("One copy to a line") == refused
  expect tab.texts(css(".preview .danger"))
    == List.filled(5, Text("The date needs a month or a season, as in March 1923 or Spring 1923."))
  expect held_numbers(tab) == ["9", "10", "11", "12"]
  expect tab.texts(css(".spine.held small")) == ["1", "1", "1", "1"]
}

test "a long paste's preview has 60 lines, and begins with any that can't be read" {
  tab = open_tab("/")
  tab.click("Paste copies")
  good = in_volumes(months_from(1951, 72), 12)
  tab.paste("One copy to a line", (good + ["1957, 8, 1"]).join("\n"))
  shown = tab.texts(css(".preview li:not(.more)"))
  expect shown.size == 60
  expect shown[0]
    == "Line 73 1957, 8, 1 The date needs a month or a season, as in March 1923 or Spring 1923."
  expect tab.texts(css(".preview li:last-child")) == ["and 13 more"]
  expect not tab.is_disabled("Shelve 72 copies")
}

test "years beyond 1700 to 2099, two seasons with two years, and \"12/1\" are refused" {
  tab = open_with([
    "Dec 1699, 1, 1",
    "Jan 1700, 1, 2",
    "Dec 2099, 1, 3",
    "Jan 2100, 1, 4",
    "Autumn/Winter 1961-62, 1, 3-4",
    "Dec 1950, 1, 12/1",
  ])
  expect tab.value("One copy to a line").lines()
    == ["Dec 1699, 1, 1", "Jan 2100, 1, 4", "Autumn/Winter 1961-62, 1, 3-4", "Dec 1950, 1, 12/1"]
  expect tab.texts(css(".preview .danger"))
    == List.filled(3, Text("The date should look like 14 March 1923, March 1923 or Spring 1923."))
      + ["The issue number should look like 7, or 7-8 for a double issue."]
  tab.click("Close")
  tab.click("Copies 2")
  expect column(tab, 1) == ["Jan 1700", "Dec 2099"]
}
