import ./fixtures { issues_in }

fn room(before: Str, after: Str, rhythm: Rhythm) -> (Int, Int) {
  issues = issues_in([before, after])
  found = Room.between(issues[0], issues[1], rhythm)
  (found.least, found.most)
}

test "the room is the number of issues that were due" {
  expect room("1950-01-07 1 1", "1950-01-28 1 2", :weekly) == (2, 2)
  expect room("Nov 1950 1 1", "Mar 1951 1 2", :monthly) == (3, 3)
  expect room("Jan-Mar 1950 1 1", "Jul-Sep 1950 1 2", :quarterly) == (1, 1)
  expect room("Winter 1950 1 1", "Spring 1950 1 2", :quarterly) == (0, 0)
}

test "an issue that's a little late leaves no certain room" {
  expect room("1950-01-07 1 1", "1950-01-17 1 2", :weekly) == (0, 0)
  expect room("1950-01-31 1 1", "1950-03-01 1 2", :monthly) == (0, 1)
}

test "a double issue takes up both of its months" {
  expect room("Jul-Aug 1950 1 7-8", "Sep 1950 1 9", :monthly) == (0, 0)
  expect room("Jul 1950 1 7-8", "Sep 1950 1 9", :monthly) == (0, 1)
}
