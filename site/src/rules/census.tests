import ./fixtures { census_with, entries_in, monthly }

fn fates(copies: [Text], known: [Text]) -> List<Text> {
  census_with(copies, known).fates.map(fate => Text(fate.name))
}

fn ghosts(copies: [Text], known: [Text]) -> List<Text> {
  census_with(copies, known).whole.ghosts().map(it => it.issue.number.describe())
}

const without_march: List<Text> = monthly(1950, 1, to: 2) + monthly(1950, 1, from: 4)

test "a known issue is owned if a copy fills any of its numbers" {
  known = each("Apr 1950, 1, 4", "8 April 1950, , 4", "Sep 1950, I, 4", "Mar-Apr 1950, 1, 3-4")
  expect census_with(without_march, [known]).fates == [:owned(entries_in(["April 1950, 1, 4"])[0])]
  expect ghosts(without_march, [known]) == ["Vol. 1, No. 3"]
}

test "our misprint owns what it counts as and what it says, and not the issue whose number it took" {
  copies =
    monthly(1950, 1, to: 2) + ["Mar 1950, 1, 6", "Apr 1950, 1, 4"] + monthly(1950, 1, from: 7)
  expect fates(copies, ["Mar 1950, 1, 3", "Mar 1950, 1, 6", "Jun 1950, 1, 6"])
    == ["owned", "owned", "wanted"]
}

test "the same number in another year or another series isn't owned" {
  expect fates(["Jan 1950, 1", "Feb 1950, 2"], ["Jan 1951, 1"]) == ["wanted"]
  expect fates(monthly(1950, 1), monthly(1970, 1, from: 5, to: 6)) == ["wanted", "wanted"]
}

test "a known issue with the wrong year is owned if we have it, and is otherwise set aside" {
  later = monthly(1951, 2, to: 2) + monthly(1951, 2, from: 7)
  expect fates(without_march + later, [each("Jun 1951, 1, 6", "Sep 1951, 1, 9")]) == ["owned"]
  expect fates(without_march + later, ["Mar 1951, 1, 3"]) == ["out_of_order"]
  expect fates(without_march, ["Mar 1955, 1, 3", "Mar 1955, 1, 3"])
    == ["out_of_order", "out_of_order"]
}

test "a library's list shows up a wrong year that our copies alone would believe" {
  found = census_with(["Jun 1949, 1, 6"] + monthly(1951, 2), monthly(1950, 1))
  expect found.known.map(it => it.spine.printed.number.first)
    == [1, 2, 3, 4, 5, 7, 8, 9, 10, 11, 12]
  expect found.whole.ghosts().is_empty()
}

test "a known issue that's a lone misprint takes the number that's left free" {
  expect fates(without_march, ["Mar 1950, 1, 30"]) == ["wanted"]
  expect ghosts(without_march, ["Mar 1950, 1, 30"]).is_empty()
}

test "known issues count once, also where a double has another's number" {
  found = census_with(monthly(1950, 1, to: 6), [
    "Jul 1950, 1, 7-8", "Aug 1950, 1, 7-8", "Sep 1950, 1, 8-9",
  ])
  expect found.known.map(it => (it.listings.size, it.count())) == [(2, 2), (1, 1)]
  expect fates(monthly(1950, 1, to: 6), ["Jul 1950, 1, 7-8", "Aug 1950, 1, 8"])
    == ["wanted", "repeated"]
}

test "known issues between numbers that follow each other are set aside, though they're in order" {
  (before, after) = each(
    ("Oct 1950, 2, 10", "Nov 1951, 2, 11"),
    ("Oct 1950, , 10", "Nov 1951, , 11"),
    ("Oct 1950, 2, 10", "Nov 1951, , 11"),
    ("Oct 1950, 2, 10", "Nov 1951, 3, 11"),
  )
  expect fates([before, after], ["Jan 1951, 3, 1", "Feb 1951, 3, 2"]) == ["between", "between"]
}

test "numbers with a whole volume between them don't follow each other" {
  expect fates(["Jul 1950, 1, 7", "Aug 1952, 3, 8"], ["Jan 1951, 2, 1", "Feb 1951, 2, 2"])
    == ["wanted", "wanted"]
}

test "known issues elsewhere open no gap between numbers that follow each other" {
  (after, known) = each(
    ("Nov 1951, 3, 11", "Jan 1952, 4, 1\nFeb 1952, 4, 2"),
    ("Nov 1951, , 11", "Dec 1951, 3, 12\nJan 1952, 4, 1"),
  )
  found = census_with(["Sep 1950, 2, 9", "Oct 1950, 2, 10", after], [known])
  expect found.known.size == 2 and found.whole.gaps[0].is_pause()
  expect found.whole.ghosts().all(it => it.issue.date.month() > 1951 * 12 + 10)
}

test "a known issue's winter or New Year is settled by our copies, and ours by the known" {
  (cover, rest) = each(
    ("Winter 1961, 5, 17", "Spring 1961, 5, 18\nSummer 1961, 5, 19"),
    ("Dec/Jan 1961, 5, 17", "Feb 1961, 5, 18\nMar 1961, 5, 19"),
  )
  for found in [census_with([cover], [rest]), census_with([rest], [cover])] {
    expect found.whole.spines.map(it => it.printed.number.first) == [17, 18, 19]
    expect found.whole.gaps.is_empty()
  }

  expect fates([cover], [cover, rest]) == ["owned", "wanted", "wanted"]
}

test "a cover of ours isn't moved if that would change the count" {
  copies: List<Text> = ["Winter 1961, 5, 17", "Winter 1961-62, 5, 17"]
  found = census_with(copies, ["Spring 1961, 5, 18", "Summer 1961, 5, 19", "Winter 1961, 5, 17"])
  expect found.own == census_with(copies, []).own and found.fates[2] is :owned(_)
}

test "a cover of ours isn't moved between two whose numbers follow each other" {
  copies: List<Text> = [
    "Jan 1950, 1, 1", "Mar 1950, 1, 2", "Spring 1950, , 3", "May 1950, , 4", "Sep 1950, , 9-10",
  ]
  expect fates(copies + ["Winter 1950, 1, 2-3", "Dec 1950, 1, 12"], ["Feb/Mar 1950, 1, 5"])
    == ["between"]
}

test "a known issue is set aside between two copies that it would make neighbors" {
  copies: List<Text> = ["Sep 1952, 0, 10-11", "Oct 1952, , 10", "Jan 1953, , 11"]
  expect fates(copies, ["Oct 1952, , 34"]) == ["between"]
}

test "no known issue puts a copy out of order whose number is followed by its neighbor's" {
  copies: List<Text> = [
    "Mar 1950, 1, 3", "May/Jun 1950, 2, 4", "Sep 1950, 1, 9", "Feb 1951, , 4-5", "Apr 1951, 2, 5",
  ]
  found = census_with(copies + ["Aug 1951, 1, 10"], ["Autumn 1950, , 10"])
  expect found.whole.spines.all(it => it.is_in_place() or it.printed.number.first != 9)
  expect found.whole.ghosts().all(it => it.issue.date.month() <= 1950 * 12 + 8)
}

test "a saved record that can't be read changes nothing" {
  expect Census([], [Entry { date: "1984", volume: "", number: "2" }]).fates == [:unreadable]
}
