fn read_as(text: Str) -> Text { read_date(text)?.describe() else "unreadable" }

test "a day can be written in the usual ways" {
  for text in [
    "1923-03-14", "14 March 1923", "Mar. 14th, 1923", "14/3/1923", "14th of MARCH 1923",
  ] {
    expect read_as(text) == "14 March 1923"
  }
}

test "so can a month" {
  for text in ["1923-09", "9/1923", "Sept 1923", "1923 September"] {
    expect read_as(text) == "September 1923"
  }
}

test "a cover may name a season, or several months" {
  expect read_as("Fall 1961") == "Autumn 1961"
  expect read_as("Winter 1961") == "Winter 1961"
  expect read_as("Winter 1999/00") == "Winter 1999–00"
  expect read_as("Spring & Summer 1961") == "Spring–Summer 1961"
  expect read_as("Winter/Spring 1961") == "Winter–Spring 1961"
  expect read_as("Jul–Aug 1950") == "July–August 1950"
  for text in ["Dec 1950 - Jan 1951", "Dec/Jan 1950-51", "Dec/Jan 1950"] {
    expect read_as(text) == "December 1950–January 1951"
  }
}

test "the order of day and month is the volunteer's choice" {
  expect read_date("3/4/1923", :month_first)?.describe() == "4 March 1923"
  expect read_as("3/4/1923") == "3 April 1923"
  expect read_as("3/14/1923") == "unreadable"
  expect depends_on_order("3/4/1923") and not depends_on_order("1923-04-03")
}

test "a date that can't be right is refused" {
  for text in [
    "", "1923", "March", "30 Feb 1923", "1923-13", "1923-00", "3/4/23", "May 1023",
    "May 1951-May 1950", "Smarch 1923",
  ] {
    expect read_as(text) == "unreadable"
  }
}

type SomeMonth = Int where 1900 * 12 <= it < 2030 * 12
type ExtraMonths = Int where 0 <= it <= 11

test "a date reads back from its description" (from: SomeMonth, extra: ExtraMonths) {
  date = CoverDate.over(from, from + extra, :month) else panic("those are months")
  expect read_date(date.describe()) == date
  expect read_date(CoverDate.on(date.last).describe()) == CoverDate.on(date.last)
}

test "no text makes the reader panic" (text: Text) { _ = read_date(text) }
