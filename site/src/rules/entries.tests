import ./issues { distinct }
import ./listings { listings_of }

fn entry(date: Str, volume: Str, number: Str) -> Entry { Entry { date, volume, number } }

fn dates_of(entries: [Entry]) -> List<Text> {
  listings_of(entries).map(it => "{it.issue.date.first}")
}

fn issues_of(entries: [Entry]) -> List<Text> {
  distinct(listings_of(entries).map(it => it.issue))
    .map(it => "{it.number.describe()} of {it.date.describe()}")
}

test "printed numbers are labeled as entered" {
  expect entry("May 1950", "xii", "07/08").label() == "Vol. xii, No. 07/08"
  expect entry("May 1950", "", "#41").label() == "#41"
}

test "the part that can't be read is named" {
  expect entry("Maybe", "1", "1").problem() == :date
  expect entry("May 1950", "one", "1").problem() == :volume
  expect entry("May 1950", "1", "").problem() == :number
  expect entry("May 1950", "-", "1").problem() is none
}

test "the numbers say which end of the year a winter is at" {
  expect dates_of([entry("Winter 1961", "3", "4"), entry("Spring 1961", "3", "1")])[0]
    == "1961-12-01"
  expect dates_of([entry("Winter 1961", "2", "4"), entry("Spring 1961", "3", "1")])[0]
    == "1961-01-01"
  expect dates_of([entry("Winter 1961", "3", "1")]) == ["1961-01-01"]
}

test "copies of one issue are one issue, however they were written" {
  copies = [
    entry("March 1923", "I", "03"), entry("14 March 1923", "1", "3"), entry("1923-03", "1", "3"),
  ]
  expect issues_of(copies) == ["Vol. 1, No. 3 of 14 March 1923"]
}

test "a double that was also entered by one of its numbers is still one issue" {
  copies = [entry("August 1950", "1", "8"), entry("Jul-Aug 1950", "1", "7-8")]
  expect issues_of(copies) == ["Vol. 1, No. 7–8 of July–August 1950"]
}

test "a copy whose volume was left out is still a duplicate" {
  expect issues_of([entry("May 1950", "", "5"), entry("May 1950", "1", "5")])
    == ["Vol. 1, No. 5 of May 1950"]
}

test "the same number on another date is another issue" {
  expect issues_of([entry("May 1950", "1", "5"), entry("June 1950", "1", "5")]).size == 2
}

fn doubles_dated(dates: [Str]) -> List<Text> {
  distinct(listings_of(dates.map(date => entry(date, "1", "7-8"))).map(it => it.issue))
    .map(it => it.date.describe())
}

test "copies of a double within three months are one issue, which stands at the earlier date" {
  expect doubles_dated(["Oct 1950", "Jul 1950"]) == ["July 1950"]
  expect doubles_dated(["Nov 1950", "Jul 1950"]) == ["July 1950", "November 1950"]
  expect doubles_dated(["Feb 1951", "Dec 1950"]) == ["December 1950"]
  expect doubles_dated(["14 Aug 1950", "Jul 1950"]) == ["July 1950"]
  expect doubles_dated(["Jul-Aug 1950", "14 Aug 1950"]) == ["14 August 1950"]
  expect doubles_dated(["Nov 1950", "Jul 1950", "Sep 1950"]) == ["July 1950"]
  expect issues_of([entry("Jul 1950", "1", "7-8"), entry("Aug 1950", "2", "7-8")]).size == 2
}

test "a double with no volume doesn't join two volumes into one issue" {
  copies = [
    entry("May 1950", "", "1-2"), entry("Jun 1950", "1", "1-2"), entry("Jul 1950", "2", "1-2"),
  ]
  expect issues_of(copies) == ["Vol. 1, No. 1–2 of June 1950", "Vol. 2, No. 1–2 of July 1950"]
}

test "a single number is a duplicate of a double only in a month that a copy of it gives" {
  july: List<Entry> = [entry("Jul 1950", "1", "7-8"), entry("Aug 1950", "1", "8")]
  expect issues_of(july).size == 2
  expect issues_of(july + [entry("Aug 1950", "1", "7-8")]) == ["Vol. 1, No. 7–8 of July 1950"]
}
