import ./fixtures { issues_in, monthly }

fn wanted(lines: [Text]) -> List<Text> {
  survey(issues_in(lines))
    .ghosts()
    .map(it => "{it.issue.number.describe()}, {it.issue.date.describe()}, {it.evidence.name}")
}

// The numbers of ghosts, pauses and breaks in the numbering.
fn findings(lines: [Text]) -> (Int, Int, Int) {
  run = survey(issues_in(lines))
  (
    run.ghosts().size,
    run.gaps.count(gap => gap.is_pause()),
    run.gaps.count(gap => gap.is_mistake()),
  )
}

test "a gap in both dates and numbers is a loss" {
  expect wanted(monthly(1950, 1, to: 3) + ["Jun 1950 1 6"])
    == ["Vol. 1, No. 4, April 1950, clear", "Vol. 1, No. 5, May 1950, clear"]
}

test "a gap in dates alone is a pause, and in numbers alone a mistake" {
  expect findings(monthly(1950, 1, to: 3) + ["Sep 1956 1 4"]) == (0, 1, 0)
  expect findings(monthly(1950, 1, to: 3) + ["Apr 1950 1 6"]) == (0, 0, 1)
}

test "a pause over the new year wants nothing, though a copy beside it has no volume" {
  earlier = monthly(1949, 1) + monthly(1950, 2, to: 9)
  pause = each("Oct 1950, 2, 10\nFeb 1951, , 11", "Oct 1950, , 10\nFeb 1951, 2, 11")
  expect findings(earlier + [pause]) == (0, 1, 0)
  expect findings(earlier + [pause, "Mar 1951, 2, 12", "Apr 1951, 3, 1"]) == (0, 1, 0)
}

test "beside a copy with no volume, its other neighbor tells a year's pause from a year's loss" {
  earlier = monthly(1949, 1) + monthly(1950, 2, to: 4)
  (volume, expected) = each((2, (0, 1, 0)), (3, (12, 0, 0)))
  gap = each("May 1950, 2, 5\nJun 1951, , 6", "May 1950, , 5\nJun 1951, {volume}, 6")
  expect findings(earlier + [gap] + monthly(1951, volume, from: 7)) == expected
}

test "numbers may run on across a pause, though the paper's other volumes begin at No. 1" {
  earlier = monthly(1949, 1) + monthly(1950, 2, to: 10)
  expect findings(earlier + ["Jan 1951 3 11", "Feb 1951 3 12", "Mar 1951 3 13"]) == (0, 1, 0)
  expect findings(earlier + ["Aug 1951 3 11", "Sep 1951 3 12"]) == (0, 1, 0)

  // From September on, Vol. 3 has had time to reach No. 11 by itself.
  expect findings(earlier + ["Sep 1951 3 11", "Oct 1951 3 12"]) == (10, 0, 0)
  expect findings(earlier + monthly(1951, 3, from: 11)) == (12, 0, 0)

  // With no silence at all, the new volume is likely a misprint.
  expect findings(earlier + ["Nov 1950 3 11"]) == (0, 0, 1)
}

test "a double issue fills both of its numbers, whichever of its months it's dated" {
  for date in ["Jul-Aug 1950", "July 1950", "August 1950"] {
    expect findings(monthly(1950, 1, to: 6) + ["{date}, 1, 7/8"] + monthly(1950, 1, from: 9))
      == (0, 0, 0)
  }
}

test "a ghost isn't dated in a month that a double issue covers" {
  expect wanted(monthly(1950, 1, to: 5) + ["Aug 1950 1 7-8"]) == ["Vol. 1, No. 6, June 1950, clear"]
  expect wanted(monthly(1950, 1, to: 3) + ["Apr 1950 1 4-5", "Jul 1950 1 7-8"])
    == ["Vol. 1, No. 6, June 1950, clear"]
}

test "a weekly's double issue doesn't call for a No. 53" {
  lines: List<Text> = ["1950-12-02 1 48", "1950-12-09 1 49", "1950-12-16 1 50-51", "1951-01-13 2 2"]
  expect survey(issues_in(lines)).ghosts().map(it => it.issue.number.first) == [52, 1]
}

test "a duplicate doesn't stand in for the issue after it" {
  expect wanted(monthly(1950, 1, to: 3) + ["Mar 1950 1 3", "May 1950 1 5"])
    == ["Vol. 1, No. 4, April 1950, clear"]
}

test "where dates and numbers disagree, only as many are wanted as both allow" {
  expect wanted(monthly(1950, 1, to: 3) + ["Mar 1952 1 5"])
    == ["Vol. 1, No. 4, March 1951, date_unsure"]
  expect wanted(monthly(1950, 1, to: 3) + ["May 1950 1 9"])
    == ["Vol. 1, No. 4, April 1950, number_unsure"]
}

test "the last issue of a volume is wanted on weaker evidence" {
  expect wanted(monthly(1949, 1) + monthly(1950, 2, to: 11) + ["Jan 1951 3 1"])
    == ["Vol. 2, No. 12, December 1950, volume_end"]
}

test "a paper that takes to stopping every October is pausing" {
  full = monthly(1948, 1) + monthly(1949, 2)
  short = monthly(1950, 3, to: 10) + monthly(1951, 4, to: 10) + monthly(1952, 5, to: 10)
  expect findings(full + short + ["Jan 1953 6 1"]) == (0, 3, 0)

  // The newest volume may not have ended, so it doesn't count as one of the three.
  expect findings(full + short) == (4, 0, 0)
}

test "a double issue that opens a volume doesn't hide the loss before it" {
  expect findings(monthly(1949, 1) + monthly(1950, 2, to: 11) + ["Jan 1951 3 1-2"]) == (1, 0, 0)
}

test "a volume that's closed early for a change of rhythm has lost nothing" {
  weekly = "1950-10-07 3 1\n1950-10-14 3 2\n1950-10-21 3 3"
  quarterly = "Dec 1950 3 1\nMar 1951 3 2\nJun 1951 3 3"
  for later in [weekly, quarterly] {
    expect findings(monthly(1949, 1) + monthly(1950, 2, to: 9) + [later]) == (0, 0, 0)
  }
}

test "losses on both sides of a change of rhythm are wanted" {
  slower =
    monthly(1949, 1) + monthly(1950, 2, to: 11) + ["Apr 1951 3 2", "Jul 1951 3 3", "Oct 1951 3 4"]
  expect survey(issues_in(slower)).ghosts().map(it => it.issue.number.describe())
    == ["Vol. 2, No. 12", "Vol. 3, No. 1"]

  quarterly: List<Text> = [
    "Jul 1949 1 3", "Oct 1949 1 4", "Jan 1950 2 1", "Apr 1950 2 2", "Jul 1950 2 3",
  ]
  expect findings(quarterly + ["Oct 1950 2 4"] + monthly(1951, 3, from: 5)) == (4, 0, 0)
  expect findings(quarterly + monthly(1951, 3, from: 5)) == (5, 0, 0)
}

test "numbers that have run on for years don't begin again with a faster rhythm" {
  quarterly: List<Text> = [
    "Oct 1948 1 4", "Jan 1949 2 1", "Apr 1949 2 2", "Jul 1949 2 3", "Oct 1949 2 4", "Jan 1950 3 5",
    "Apr 1950 3 6",
  ]
  expect findings(quarterly + ["1950-07-01 4 7", "1950-07-08 4 8", "1950-07-15 4 9"]) == (0, 0, 0)
}

test "a misprint neither makes a loss nor hides one" {
  expect wanted(
    monthly(1950, 1, to: 5) + ["Jun 1950 1 9", "Jul 1950 1 7", "Aug 1950 1 8", "Oct 1950 1 10"]
  ) == ["Vol. 1, No. 9, September 1950, clear"]
}

test "two numbers that were swapped are no loss and no pause" {
  expect findings(
    monthly(1950, 1, to: 5) + ["Jun 1950 1 7", "Jul 1950 1 6"] + monthly(1950, 1, from: 8)
  ) == (0, 0, 1)
}

test "a copy with a mistyped year isn't asked for" {
  expect wanted(monthly(1923, 1, to: 4) + ["May 1932 1 5"] + monthly(1923, 1, from: 6)).is_empty()
}

test "a new series can lose a number that the old one has" {
  expect wanted(monthly(1950, 1) + monthly(1980, 1, to: 2) + ["Apr 1980 1 4"])
    == ["Vol. 1, No. 3, March 1980, clear"]
}

test "an empty box, or a single copy, has nothing to report" {
  expect findings([]) == (0, 0, 0)
  expect findings(["May 1950 7 5"]) == (0, 0, 0)
}

test "season covers after a weekly volume aren't a weekly's" {
  lines: List<Text> = [
    "1950-12-16 1 50", "1950-12-23 1 51", "1950-12-30 1 52", "Spring 1951 2 1", "Spring 1952 3 1",
  ]
  expect findings(lines) == (0, 1, 0)
  expect wanted(lines + ["Summer 1952 3 2", "Autumn 1952 3 3", "Winter 1952 3 4"]) == [
    "Vol. 2, No. 2, Summer 1951, volume_end",
    "Vol. 2, No. 3, Autumn 1951, volume_end",
    "Vol. 2, No. 4, Winter 1951–52, volume_end",
  ]
}

test "a monthly's losses still show beside its summer and winter issues" {
  expect wanted(monthly(1950, 1, to: 5) + ["Summer 1950 1 6-8"] + monthly(1950, 1, from: 11))
    == ["Vol. 1, No. 9, September 1950, clear", "Vol. 1, No. 10, October 1950, clear"]
  expect findings(
    monthly(1949, 1) + monthly(1950, 2, to: 5) + ["Summer 1950 2 6-8"] + monthly(1951, 3)
  ) == (4, 0, 0)
  expect findings(monthly(1950, 1, to: 11) + ["Winter 1950 1 12"] + monthly(1951, 2, from: 6))
    == (5, 0, 0)
  expect wanted(
    monthly(1950, 1, to: 11) + ["Winter 1950 1 12"] + monthly(1951, 2, to: 11) + ["Jan 1952 3 1"]
  ) == ["Vol. 2, No. 12, December 1951, volume_end"]
}

test "a season cover keeps one of its months, and spares each of the others once" {
  spring = monthly(1950, 1, to: 5)
  expect wanted(spring + ["Summer 1950 1 7", "Sep 1950 1 9"])
    == ["Vol. 1, No. 6, June 1950, clear", "Vol. 1, No. 8, August 1950, clear"]
  expect wanted(spring + ["Summer 1950 1 8", "Sep 1950 1 11"])
    == ["Vol. 1, No. 6, June 1950, clear", "Vol. 1, No. 7, July 1950, clear"]
  expect findings(spring + ["Summer 1950 1 8", "Sep 1950 1 11"]) == (2, 0, 1)
  expect wanted(spring + ["June 1950 1 6", "Summer 1950 1 7", "Sep 1950 1 10"])
    == ["Vol. 1, No. 8, August 1950, number_unsure"]
  expect wanted(spring + ["Summer 1950 1 8", "Aug 1950 1 9"])
    == ["Vol. 1, No. 6, June 1950, number_unsure"]
}

test "a misprint on or beside a season cover is no loss" {
  rest = each("Summer 1950 1 8\nSep 1950 1 8", "Summer 1950 1 7\nSep 1950 1 9")
  expect findings(monthly(1950, 1, to: 6) + [rest, "Oct 1950 1 9"]) == (0, 0, 0)
}

test "a copy with the wrong year fills its hole within a season" {
  expect findings(
    monthly(1950, 1, to: 6) + ["July 1960 1 7", "Summer 1950 1 8"] + monthly(1950, 1, from: 9)
  ) == (0, 0, 0)
}

test "a volume that ends or begins with a winter issue isn't lengthened into its season" {
  longer = monthly(1949, 1, from: 7, to: 10) + ["Winter 1949 1 11", "Feb 1950 2 1"]
  shorter: List<Text> = ["Sep 1950 2 7", "Oct 1950 2 8", "Nov 1950 2 9", "Winter 1950 2 10"]
  spring: List<Text> = [
    "Mar 1950 2 2", "Apr 1950 2 3", "May 1950 2 4", "June 1950 2 5", "Summer 1950 2 6",
  ]
  expect wanted(longer + spring + shorter + ["Feb 1951 3 1"]).is_empty()
  expect wanted(shorter + ["Mar 1951 3 2"]) == ["Vol. 3, No. 1, February 1951, clear"]
  expect wanted(
    monthly(1949, 1) + monthly(1950, 2, to: 6) + [
      "Summer 1950 2 7", "Sep 1950 2 8", "Oct 1950 2 9", "Nov 1950 2 10", "Dec 1950 2 11",
      "Winter 1951 3 1", "Mar 1951 3 2",
    ]
  ).is_empty()
}

test "a gap that runs into the next volume's season cover wants the ends of both" {
  (numbers, length) = each(("6-8", 12), ("7-8", 11), ("8", 10))
  found = wanted(monthly(1950, 1, to: 3) + ["Summer 1951 2 {numbers}", "Sep 1951 2 9"])
  expect found.size == 14 and found.count(it => it.starts_with("Vol. 1,")) == length - 3
}

test "a volume's last numbers take months from a season if other volumes end there" {
  lines = monthly(1949, 1) + monthly(1950, 2, to: 9) + ["Autumn 1950 2 10", "Jan 1951 3 1"]
  expect wanted(lines)
    == ["Vol. 2, No. 11, November 1950, volume_end", "Vol. 2, No. 12, December 1950, volume_end"]
}

test "a season cover stands after the issues of its season that are numbered before it" {
  lines = each(
    "15 May 1950 1 5\n15 June 1950 1 6\nSummer 1950 1 7-8\n15 Sep 1950 1 9\n15 Oct 1950 1 10",
    "May 1950 1 5\nJune 1950 1 6\nJuly 1950 1 7\nSummer 1950 1 8\nSep 1950 1 9",
    "July 1950 1 7\nSummer 1950 1 8",
  )
  run = survey(issues_in([lines]))
  expect run.spines.map(it => it.printed) == issues_in([lines])
  expect run.gaps.is_empty() and run.spines.all(it => it.standing == :in_sequence)
  [era] = run.eras()[..] else panic("there should be one rhythm")
  expect run.spines.all(it => era.from <= it.printed.date.month() <= era.to)
}

test "a misprint doesn't move a season cover" {
  summer = each("Summer 1950 1 60\nJuly 1950 1 7", "Summer 1950 1 6\nJuly 1950 1 3")
  expect findings(monthly(1950, 1, to: 5) + [summer] + monthly(1950, 1, from: 8)) == (0, 0, 0)
}

test "a weekly's copy that's dated only by its month stands at its number" {
  february: List<Text> = ["21 Feb 1923 1 8", "28 Feb 1923 1 9"]
  rest: List<Text> = ["14 Mar 1923 1 11", "March 1923 1 12", "28 Mar 1923 1 13", "4 Apr 1923 1 14"]
  expect findings(february + ["7 Mar 1923 1 10"] + rest) == (0, 0, 0)
  expect wanted(february + rest) == ["Vol. 1, No. 10, 7 March 1923, clear"]
}

test "a lost winter is wanted for the year that the paper's other winters open" {
  lines: List<Text> = ["Winter 1960 1 1", "Spring 1960 1 2", "Autumn 1960 1 4", "Spring 1961 2 2"]
  expect wanted(lines)[1] == "Vol. 2, No. 1, Winter 1961, clear"
}

test "a winter that's alone in its year is at the same end of it as the paper's others" {
  earlier: List<Text> = [
    "Autumn 1959 1 1", "Winter 1960 1 2", "Spring 1960 1 3", "Summer 1960 1 4", "Autumn 1960 2 1",
  ]
  expect findings(earlier + ["Winter 1961 2 2", "Winter 1962 3 2", "Spring 1962 3 3"]) == (3, 0, 0)
}

test "losses on both sides of a change of rhythm are each dated by their own volume's" {
  slower =
    monthly(1949, 1) + monthly(1950, 2, to: 11) + ["Apr 1951 3 2", "Jul 1951 3 3", "Oct 1951 3 4"]
  expect wanted(slower)
    == ["Vol. 2, No. 12, December 1950, volume_end", "Vol. 3, No. 1, January 1951, clear"]
}

test "a paper with no volumes may begin its numbers again each autumn" {
  first: List<Text> = ["Sep 1950, 1", "Dec 1950, 2", "Mar 1951, 3", "Jun 1951, 4"]
  second: List<Text> = ["Sep 1951, 1", "Dec 1951, 2", "Mar 1952, 3", "Jun 1952, 4"]
  expect findings(first + second) == (0, 0, 0)
  expect wanted(first + second + ["Dec 1952, 2", "Mar 1953, 3"]) == ["No. 1, September 1952, clear"]
}
