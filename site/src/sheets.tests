// Pasting rows from a spreadsheet.
import test_tabs { BrowserTab, css, role }
import ./steps { column, open_with }

with test_tabs

// Each copy's date, volume, issue number and note.
fn copies(tab: BrowserTab) -> List<Text> {
  tab.click(css("[role=tab]:nth-child(4)"))
  tab.texts(css("tbody td:nth-child(-n + 4)")).chunks(4).map(row => row.join("|"))
}

test "a heading sets the order of the columns" {
  (sheet, expected) = each(
    (
      "Date,Issue,Volume,Notes\nJan 1950,1,7,Box 4\nFeb 1950,2,7,Box 4",
      ["Jan 1950|7|1|Box 4", "Feb 1950|7|2|Box 4"],
    ),
    (
      "Notes,Volume,No.,Date\nBox 4,7,1,Jan 1950\nBox 4,7,2,Feb 1950",
      ["Jan 1950|7|1|Box 4", "Feb 1950|7|2|Box 4"],
    ),
  )
  expect copies(open_with([sheet])) == expected.map(row => Text(row))
}

test "a sheet with no volume column has blank volumes" {
  tab = open_with(["Date,Issue,Notes", "Jan 1950,101,Box 4", "Feb 1950,102,Box 4"])
  tab.click("No. 102 · Feb 1950")
  expect tab.texts(css(".book-copies span")) == ["No. 102 · Feb 1950", "Box 4"]
  expect tab.is_visible("Copies 2")
}

test "a line that stays in the box is still read by its heading" {
  tab = open_with([
    "Date,Issue,Volume,Notes", "Jan 1950,1,7,Box 4", "Feb 1950,2,7,Box 4", "Apl 1950,4,7,",
  ])
  left = tab.value("One copy to a line")
  expect left == "Date,Issue,Volume,Notes\nApl 1950,4,7,"
  tab.type("One copy to a line", left.replace("Apl", "Apr"))
  tab.click("Shelve 1 copy")
  expect tab.is_visible("Vol. 7, No. 4 · Apr 1950") and column(tab, 1) == ["Vol. 7, No. 3"]

  // The heading goes with the last of its lines.
  tab.click("Paste copies")
  expect tab.value("One copy to a line") == ""
}

const reprint = "Reprints the front page of\nMay 1920, 1, 5, in full"

test "a note with a line break is one cell, also after a download" {
  tab = open_with(["Jan 1950,7,1,\"{reprint}\"", "Feb 1950,7,2,"])
  expect tab.is_visible("Copies 2") and tab.is_visible("Wanted 0") and tab.count(css("dialog")) == 0
  tab.click("More")
  tab.click("Download copies and records")
  download = tab.downloads()[0].body
  expect download.contains(",\"{reprint}\"")

  tab.click("Undo")
  tab.add_file("copies.csv", "text/csv", download)
  tab.click("Paste the first copies")
  tab.type(css("input[type=file]"), "copies.csv")
  tab.click("Shelve 2 copies")
  tab.click("Vol. 7, No. 1 · Jan 1950")
  tab.click("Edit Vol. 7, No. 1")
  expect tab.value(role(:field, "Note")) == reprint
}

test "a ditto mark joins no lines" {
  tab = open_with(["Jan 1950,7,1,Box 4", "Feb 1950,7,2,\"", "Mar 1950,7,3,\""])
  expect copies(tab) == ["Jan 1950|7|1|Box 4", "Feb 1950|7|2|\"", "Mar 1950|7|3|\""]
}
