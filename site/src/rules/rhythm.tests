import ./fixtures { five_years, issues_in, monthly, with_summer_and_winter }

// One letter for each issue's rhythm.
fn letters(lines: [Text]) -> Text {
  (infer_rhythms(issues_in(lines)) else return "unknown")
    .map(it => Text(it.name.first_bytes(1)))
    .join("")
}

test "a paper goes from weekly to monthly to quarterly" {
  weekly: List<Text> = ["1930-12-13, 1, 50", "1930-12-20, 1, 51", "1930-12-27, 1, 52"]
  quarterly: List<Text> = ["Spring 1932, 3, 1", "Summer 1932, 3, 2", "Autumn 1932, 3, 3"]
  expect letters(weekly + monthly(1931, 2) + quarterly) == "wwwmmmmmmmmmmmmqqq"
}

test "a monthly with two issues in three lost is still a monthly" {
  expect letters(["Jan 1950 1 1", "Apr 1950 1 4", "Jul 1950 1 7", "Oct 1950 1 10"]) == "mmmm"
  expect letters(["Jan 1950 1 1", "Apr 1950 1 2", "Jul 1950 1 3", "Oct 1950 1 4"]) == "qqqq"
}

test "one copy a year is enough" {
  expect letters(["1950-11-10 1 6", "1951-01-10 2 7", "1952-03-10 3 14", "1953-05-10 4 21"])
    == "bbbb"
  expect letters(["Mar 1950 1 3", "Nov 1951 2 11", "Feb 1952 3 2"]) == "mmm"
  expect letters(["Mar 1950, 3", "Nov 1951, 23", "Feb 1952, 26"]) == "mmm"
}

test "a month off and a misprint don't change the rhythm" {
  lines = monthly(1950, 1, to: 3) + ["May 1950 1 4", "Jun 1950 1 5", "Jul 1950 1 9", "Aug 1950 1 7"]
  expect letters(lines) == "mmmmmmm"
}

test "the rhythms in between are recognized too" {
  expect letters(["1950-01-07 1 1", "1950-01-21 1 2", "1950-02-04 1 3"]) == "fff"
  expect letters(["Jan/Feb 1950 1 1", "Mar/Apr 1950 1 2", "May/Jun 1950 1 3"]) == "bbb"
  expect letters(["Winter 1950 1 1", "Spring 1950 1 2"]) == "qq"
}

test "covers that give only a month show a weekly only if they share one" {
  expect letters(["Apr 1950 1 4", "May 1950 1 5", "Jun 1950 1 9", "Jul 1950 1 13"]) == "mmmm"
  expect letters(["May 1950 1 5", "May 1950 1 6", "May 1950 1 7", "Jun 1950 1 9"]) == "wwww"
}

test "no rhythm is made up from too little" {
  expect letters([]) == "unknown"
  expect letters(["May 1950 1 1"]) == "unknown"
  expect letters(["May 1950 1 1", "May 1955 1 2"]) == "unknown"
}

test "a season cover between a monthly's issues is one of them" {
  expect letters(monthly(1950, 2, from: 10) + ["Spring 1951 3 1", "March 1952 4 1"]) == "mmmmm"
  expect letters(
    monthly(1950, 1, from: 4, to: 5) + ["Summer 1950 1 6-8", "Sep 1950 1 9", "Nov 1950 1 11"]
  ) == "mmmmm"
  expect letters(["June 1950 1 5", "Summer 1950 1 6", "Sep 1950 1 7"]) == "mmm"
  expect letters(monthly(1950, 1, to: 4) + ["Summer 1950 1 5", "Oct 1950 1 6"]) == "mmmmmm"
  expect letters([
    "May 1950 1 3", "Summer 1950 1 4", "Sep 1950 1 5", "Winter 1950 1 8", "May 1951 2 3",
  ]) == "mmmmm"
}

test "a monthly with two season covers a year isn't taken for a two-monthly" {
  expect letters(five_years("Jan 1, Spring 2, Aug 5, Autumn 6, Dec 7")) == "m".repeat(25)
  expect letters(five_years("Jan 1, Feb 2, Spring 3, Aug 6, Autumn 7, Dec 8")) == "m".repeat(30)
  expect letters(five_years("Jan 1, Mar 2, May 3, Summer 4, Sep 5, Nov 6")) == "bbbqbb".repeat(5)
}

test "a monthly that's dated late in the month keeps its season covers" {
  expect letters(five_years("Autumn 10, 31 Dec 11")) == "m".repeat(10)
}

test "the oldest or newest season cover goes by its one neighbor" {
  expect letters(["Summer 1950 1 6", "Sep 1950 1 7", "Oct 1950 1 8"]) == "mmm"
  expect letters(["May 1950 1 5", "Summer 1950 1 7-8"]) == "mm"
  expect letters(monthly(1950, 2, from: 10) + ["Spring 1951 3 1"]) == "mmmm"
  expect letters(["March 1950 1 1", "Summer 1950 1 2"]) == "qq"
  expect letters(["Spring 1950 1 1", "Summer 1950 1 2", "Nov 1950 1 3", "Winter 1950 1 4"])
    == "qqqq"
}

test "any other season cover is a quarterly's" {
  autumn = monthly(1950, 2, from: 10)
  expect letters(["Spring 1951 3 1"]) == "q"
  expect letters(autumn + ["Spring 1951 3 1", "Summer 1951 3 2"] + monthly(1952, 4, to: 3))
    == "mmmqqmmm"
  expect letters(autumn + ["Spring 1951 3 1", "June 1951 3 2", "Sep 1951 3 3", "Dec 1951 3 4"])
    == "mmmqqqq"
  expect letters(["March 1950 1 1", "Summer 1950 1 2", "Sep 1950 1 3"]) == "qqq"
  expect letters(["March 1950 1 1", "Summer 1950 1 2", "March 1951 2 1"]) == "qqq"
  expect letters([
    "1950-05-13 1 1", "1950-05-20 1 2", "1950-05-27 1 3", "Summer 1950 1 4", "1950-09-02 1 5",
    "1950-09-09 1 6", "1950-09-16 1 7",
  ]) == "wwwqwww"
}

test "season covers side by side are a monthly's if they have the seasons and numbers of its others" {
  year = five_years(with_summer_and_winter)[..11]
  ends = "m".repeat(11)
  expect letters(year + ["Summer 1951 2 6", "Winter 1951 2 10", "Feb 1952 3 1"]) == "{ends}mmm"
  expect letters(
    year + ["Summer 1951 2 6", "Winter 1951 2 10", "Spring 1952 3 1", "Summer 1952 3 2"]
  ) == "{ends}mmqq"
  expect letters(year + ["Summer 1951 2 5", "Winter 1951 2 9", "Feb 1952 3 1", "Mar 1952 3 2"])
    == "{ends}qqmm"
  expect letters(year + ["Summer 1961 2 6", "Winter 1961 2 10", "Feb 1962 3 1", "Mar 1962 3 2"])
    == "{ends}qqmm"
  expect letters(year + ["Spring 1952 2 5", "Summer 1952 2 6", "Autumn 1952 2 7"]).ends_with("qqq")
}

test "the issues beside a monthly's two season covers aren't taken for a two-monthly's" {
  year = five_years("Jan 1, Feb 2, Spring 3, June 4, July 5, Aug 6, Autumn 7, Dec 8")[..9]
  expect letters(year + ["Spring 1951 2 3", "Autumn 1951 2 7", "Dec 1951 2 8"]) == "m".repeat(12)
}
