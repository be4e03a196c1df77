import ./issues { distinct }

fn entry(date: Str, volume: Str, number: Str) -> Entry { Entry { date, volume, number } }

fn dates_of(entries: [Entry]) -> List<Text> {
  holdings_of(entries).map(it => "{it.issue.date.first}")
}

fn issues_of(entries: [Entry]) -> List<Text> {
  distinct(holdings_of(entries).map(it => it.issue))
    .map(it => "{it.number.describe()} of {it.date.describe()}")
}

test "printed numbers are labeled as entered" {
  expect entry("May 1950", "xii", "07/08").label() == "Vol. xii, No. 07/08"
  expect entry("May 1950", "", "#41").label() == "#41"
}

test "the part that can't be read is named" {
  expect entry("Maybe", "1", "1").problem() == :date
  expect entry("May 1950", "one", "1").problem() == :volume
  expect entry("May 1950", "1", "").problem() == :number
  expect entry("May 1950", "-", "1").problem() is none
}

test "the numbers say which end of the year a winter is at" {
  expect dates_of([entry("Winter 1961", "3", "4"), entry("Spring 1961", "3", "1")])[0]
    == "1961-12-01"
  expect dates_of([entry("Winter 1961", "2", "4"), entry("Spring 1961", "3", "1")])[0]
    == "1961-01-01"
  expect dates_of([entry("Winter 1961", "3", "1")]) == ["1961-01-01"]
}

test "copies of one issue are one issue, however they were written" {
  copies = [
    entry("March 1923", "I", "03"), entry("14 March 1923", "1", "3"), entry("1923-03", "1", "3"),
  ]
  expect issues_of(copies) == ["Vol. 1, No. 3 of 14 March 1923"]
}

test "a double that was also entered by one of its numbers is still one issue" {
  copies = [entry("August 1950", "1", "8"), entry("Jul-Aug 1950", "1", "7-8")]
  expect issues_of(copies) == ["Vol. 1, No. 7–8 of July–August 1950"]
}

test "a copy whose volume was left out is still a duplicate" {
  expect issues_of([entry("May 1950", "", "5"), entry("May 1950", "1", "5")])
    == ["Vol. 1, No. 5 of May 1950"]
}

test "the same number on another date is another issue" {
  expect issues_of([entry("May 1950", "1", "5"), entry("June 1950", "1", "5")]).size == 2
}
