import ./fixtures { issues_in, monthly }
import ./spines { line_up }
import ./volumes { habit_near, volume_ends }

// The numbering between the last two issues of a monthly, with each skipped number as
// volume.number.
fn last_step(lines: [Text]) -> (Step, Text) {
  issues = issues_in(lines)
  spines = line_up(issues, List.filled(issues.size, Rhythm.monthly))
  (before, after) = (spines[spines.size - 2], spines[spines.size - 1])
  habit = habit_near(before, volume_ends(spines))
  found = numbering_between(before, after, before.room_until(after), habit)
  (found.step, found.skipped.map(it => "{it.volume else 0}.{it.first}").join(" "))
}

test "within a volume, numbers follow, skip, repeat or go back" {
  expect last_step(["May 1950 1 5-6", "Sep 1950 1 7"]) == (:unbroken, "")
  expect last_step(["May 1950 1 5-6", "Sep 1950 1 9"]) == (:skips, "1.7 1.8")
  expect last_step(["May 1950 1 5-6", "Sep 1950 1 6"]) == (:repeats, "")
  expect last_step(["May 1950 1 5-6", "Sep 1950 1 2"]) == (:goes_back, "")
}

test "a volume's end is only missed if other volumes run longer" {
  expect last_step(monthly(1950, 2, to: 10) + ["Jan 1951 3 1"]) == (:unbroken, "")
  expect last_step(monthly(1949, 1) + monthly(1950, 2, to: 10) + ["Jan 1951 3 1"])
    == (:skips, "2.11 2.12")
  expect last_step(monthly(1949, 1, to: 10) + monthly(1950, 2, to: 10) + ["Jan 1951 3 1"])
    == (:unbroken, "")
  expect last_step(monthly(1949, 1, to: 10) + monthly(1950, 2, to: 10) + ["Feb 1951 3 2"])
    == (:skips, "3.1")
}

test "volumes that have lost their ends don't outvote a whole one" {
  earlier = monthly(1948, 1, to: 11) + monthly(1949, 2, to: 10) + ["Nov 1949 2 11-12"]
  expect last_step(earlier + monthly(1950, 3, to: 11) + ["Jan 1951 4 1"]) == (:skips, "3.12")
}

test "the volume before counts as nearby, however long ago it was" {
  expect last_step(monthly(1930, 1) + monthly(1950, 2, to: 11) + ["Jan 1951 3 1"])
    == (:skips, "2.12")
}

test "a volume that was cut short by a pause is unbroken" {
  expect last_step(monthly(1938, 1) + monthly(1939, 2, to: 9) + ["Mar 1940 3 1"]) == (:unbroken, "")
  expect last_step(monthly(1938, 1) + monthly(1939, 2, to: 9) + ["Jan 1946 3 1"]) == (:unbroken, "")
}

test "a gap can straddle the turn of a volume, or take in a whole one" {
  expect last_step(["Nov 1950 1 11", "Feb 1951 2 2"]) == (:skips, "1.12 2.1")
  expect last_step(["Nov 1950 1 11", "Feb 1952 3 2"])
    == (:skips, "1.12 2.1 2.2 2.3 2.4 2.5 2.6 2.7 2.8 2.9 2.10 2.11 2.12 3.1")
}

test "a double issue's second month doesn't lengthen its volume" {
  expect last_step(["Oct 1950 1 10-11", "Feb 1951 2 2"]) == (:skips, "1.12 2.1")
}

test "a volume's number can be skipped with nothing lost" {
  expect last_step(["Dec 1950 12 12", "Jan 1951 14 1"]) == (:skips_volume, "")
  expect last_step(["Dec 1950 12 12", "Feb 1951 14 2"]) == (:skips_volume, "14.1")
}

test "numbers may run on from volume to volume" {
  expect last_step(["Dec 1950 3 36", "Jan 1957 4 37"]) == (:unbroken, "")
  expect last_step(["Jun 1950 1 6", "Jul 1951 2 7"]) == (:unbroken, "")
  expect last_step(["Dec 1950 3 36", "Feb 1951 4 38"]) == (:skips, "0.37")
  expect last_step(["Dec 1950 3 36", "Jan 1957 4 36"]) == (:repeats, "")
}

test "without volumes, the numbers may begin again each year" {
  expect last_step(["Nov 1950, 11", "Feb 1951, 2"]) == (:skips, "0.12 0.1")
  expect last_step(["Dec 1939, 12", "Jan 1946, 1"]) == (:unbroken, "")
}
