import ./fixtures { issues_in, monthly }
import ./issues { in_order }

// Each monthly issue that's in doubt, and what's made of it.
fn doubts(lines: [Text]) -> List<Text> {
  issues = in_order(issues_in(lines))
  line_up(issues, List.filled(issues.size, Rhythm.monthly))
    .filter_map(spine => match spine.standing {
      :in_sequence => none
      :misprint(meant) => some("{spine.printed.date.describe()}: {meant.describe()}")
      :stray => some("{spine.printed.date.describe()}: stray")
      :misdated(home) => some("{spine.printed.date.describe()}: {home.describe()}")
    })
}

test "a wrong number is read from its neighbors" {
  expect doubts(["May 1950 1 5", "Jun 1950 1 16", "Jul 1950 1 7"]) == ["June 1950: Vol. 1, No. 6"]
  expect doubts(["May 1950 1 5", "Jun 1950 1 5", "Aug 1950 1 8"]) == ["June 1950: Vol. 1, No. 6"]
  expect doubts(["May 1950 1 5", "Nov 1950 1 16", "Dec 1950 1 7"])
    == ["November 1950: Vol. 1, No. 6"]
}

test "so is a volume that the printer forgot to change" {
  expect doubts(["Dec 1950 3 12", "Jan 1951 3 1", "Feb 1951 4 2"])
    == ["January 1951: Vol. 4, No. 1"]
}

test "where the numbers run on, a wrong one is read across the turn of a volume" {
  expect doubts(["Nov 1950 3 35", "Dec 1950 3 63", "Jan 1951 4 37"])
    == ["December 1950: Vol. 3, No. 36"]
  expect doubts(["Dec 1950, 36", "Jan 1951, 27", "Mar 1951, 39"]) == ["January 1951: No. 37"]
  expect doubts(["Dec 1950 3 36", "Jan 1951 4 37", "Feb 1951 4 28", "Mar 1951 4 39"])
    == ["February 1951: Vol. 4, No. 38"]
}

test "where they begin again, it's the one that runs on that's wrong" {
  expect doubts(["Dec 1950 3 12", "Jan 1951 4 13", "Feb 1951 4 2", "Mar 1951 4 3"])
    == ["January 1951: Vol. 4, No. 1"]
}

test "a good No. 1 isn't blamed for the misprint after it" {
  expect doubts(["Dec 1950 3 12", "Jan 1951 4 1", "Feb 1951 4 14", "Mar 1951 4 3"])
    == ["February 1951: Vol. 4, No. 2"]
}

test "a volume that's changed too soon doesn't get the next issue blamed" {
  expect doubts(["Oct 1950 3 34", "Nov 1950 4 35", "Dec 1950 3 36", "Jan 1951 4 37"])
    == ["November 1950: Vol. 3, No. 35"]
}

test "of two issues with one number, the one that suits its date keeps it" {
  lines: List<Text> = ["Apr 1950 1 4", "Jun 1950 1 6", "Jul 1950 1 6", "Aug 1950 1 8"]
  expect doubts(lines) == ["July 1950: Vol. 1, No. 7"]
}

test "a copy with a mistyped year is a stray" {
  expect doubts(monthly(1932, 10) + ["15 May 1932 1 5"]) == ["15 May 1932: stray"]
  expect doubts(monthly(1923, 1, from: 6) + ["May 2023 1 5"]) == ["May 2023: stray"]
  expect doubts(monthly(1923, 1, to: 4) + ["May 1823 1 5"]) == ["May 1823: stray"]
}

test "numbering that carries on from its mistake, or starts again, is left alone" {
  expect doubts(["May 1950 1 5", "Jun 1950 1 5", "Jul 1950 1 6"]).is_empty()
  expect doubts(["May 1950 1 5", "Jun 1950 1 7", "Jul 1950 1 8"]).is_empty()
  expect doubts(monthly(1950, 9) + ["Jan 1960 1 1"]).is_empty()
}
