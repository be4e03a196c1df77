import ./dates { month_index }
import ./fixtures { always, census_with, entries_in, monthly, of_volume, report_on }
import ./span { Tally, wanted }

// Months of 1950.
fn months(from: Int, to: Int) -> Mark {
  Mark { subject: :months(Span { from: month_index(1950, from), to: month_index(1950, to) }) }
}

fn issue(volume: Int?, number: Int, month: Int) -> Mark {
  Mark { subject: :issue(volume, number, month_index(1950, month)) }
}

const ends: List<Text> = monthly(1950, 1, to: 3) + monthly(1950, 1, from: 9)

test "a span's mark covers the ghosts of its first month through its last" {
  expect report_on(ends, marks: [months(5, 7)]).numbers_wanted() == of_volume(1, [4, 8])
  expect Tally(census_with(ends), [months(5, 7)], always) == Tally { held: 7, missing: 2 }
}

test "an issue's mark covers its volume and number within three months" {
  for mark in [issue(1, 6, 3), issue(1, 6, 9), issue(none, 6, 6)] {
    expect report_on(ends, marks: [mark]).numbers_wanted() == of_volume(1, [4, 5, 7, 8])
  }

  for mark in [issue(1, 6, 2), issue(1, 6, 10), issue(2, 6, 6)] {
    expect report_on(ends, marks: [mark]).numbers_wanted() == of_volume(1, [4, 5, 6, 7, 8])
  }
}

test "a mark never covers a known issue, and is contradicted by it or by a copy" {
  june: Text = "Jun 1950, I, 06"
  expect report_on(ends, known: [june], marks: [months(4, 8), issue(1, 6, 6)]).numbers_wanted()
    == ["Vol. I, No. 06"]
  for census in [census_with(ends, known: [june]), census_with(ends + [june])] {
    for mark in [months(4, 8), months(6, 6), issue(1, 6, 6), issue(1, 6, 3)] {
      expect mark.contradiction(census) == entries_in([june])[0]
    }

    for mark in [months(4, 5), months(7, 8), issue(1, 5, 6), issue(2, 6, 6)] {
      expect mark.contradiction(census) is none
    }
  }
}

test "an issue's mark is contradicted by whatever fills its number" {
  other = each("May-Jun 1950, 1, 5-6", "Jun 1950, 1, 60", "Jun 1953, 1, 6")
  expect issue(1, 6, 6).contradiction(census_with(ends + [other])) == entries_in([other])[0]
}

test "a record that's owned or set aside contradicts nothing" {
  census = census_with(ends, known: ["Apr 1950, 1, 3-4", "Jun 1950, 7, 70"])
  expect census.known.is_empty() and months(4, 8).contradiction(census) is none
}

test "a ghost under several marks goes with the widest, and then the first" {
  june = census_with(ends).whole.ghosts()[2]
  expect mark_over(june, [Mark.on(june), months(6, 6)]) == months(6, 6)
  expect mark_over(june, [months(6, 6), months(6, 8), months(4, 6)]) == months(6, 8)
}

fn months_in(date: Str) -> Mark { Mark.of_months(Entry { date, volume: "", number: "" }) }

expect months_in("April 1950") == months(4, 4) and months_in("1950-04 to Jul 1950") == months(4, 7)
expect months_in("Summer 1950") == months(6, 8)
expect months_in("July 1950 to April 1950") fails Problem.months
expect months_in("1950") fails Problem.months
expect Mark.of_issue(entries_in(["Jul 1950, 1, 7-8"])[0]) fails Problem.one_number
