import ./fixtures { issues_in }

fn room(before: Str, after: Str, rhythm: Rhythm) -> (Int, Int) {
  issues = issues_in([before, after])
  found = Room.between(issues[0], issues[1], rhythm)
  (found.least, found.most)
}

fn expected(
  before: Str,
  after: Str,
  rhythm: Rhythm,
  count: Int,
  is_spread: Bool = false,
) -> List<Text> {
  issues = issues_in([before, after])
  List.filled_by(
    count,
    place => expected_date(issues[0].date, issues[1].date, rhythm, place, count, is_spread)
      .describe(),
  )
}

test "the room is the number of issues that were due" {
  expect room("1950-01-07 1 1", "1950-01-28 1 2", :weekly) == (2, 2)
  expect room("Nov 1950 1 1", "Mar 1951 1 2", :monthly) == (3, 3)
  expect room("Jan-Mar 1950 1 1", "Jul-Sep 1950 1 2", :quarterly) == (1, 1)
  expect room("Winter 1950 1 1", "Spring 1950 1 2", :quarterly) == (0, 0)
}

test "an issue that's a little late leaves no certain room" {
  expect room("1950-01-07 1 1", "1950-01-17 1 2", :weekly) == (0, 0)
  expect room("1950-01-31 1 1", "1950-03-01 1 2", :monthly) == (0, 1)
}

test "a double issue takes up both of its months" {
  expect room("Jul-Aug 1950 1 7-8", "Sep 1950 1 9", :monthly) == (0, 0)
  expect room("Jul 1950 1 7-8", "Sep 1950 1 9", :monthly) == (0, 1)
}

test "a lost issue is dated as its neighbors are" {
  expect expected("1950-02-18 1 7", "1950-03-11 1 10", :weekly, 2)
    == ["25 February 1950", "4 March 1950"]
  expect expected("Jul-Aug 1950 1 7-8", "Nov 1950 1 11", :monthly, 2)
    == ["September 1950", "October 1950"]
  expect expected("Summer 1950 1 2", "Spring 1951 2 1", :quarterly, 2)
    == ["Autumn 1950", "Winter 1950–51"]
  expect expected("Spring-Summer 1950 1 1", "Summer 1951 1 4", :quarterly, 2, is_spread: true)
    == ["Autumn 1950", "Winter 1950–51"]
  expect expected("Jan 1950 1 1", "Jan 1951 1 3", :monthly, 1, is_spread: true) == ["July 1950"]
}
