// The dates of issues that are lost beside a pause.
import ./dates { month_index }
import ./fixtures { Report, monthly, report_on, school_years, without }
import ./marks { Mark }
import ./span { Span }

fn summer_off(year: Int) -> Mark {
  Mark { subject: :months(Span { from: month_index(year, 7), to: month_index(year, 8) }) }
}

test "a volume's lost last numbers follow straight on, and a mark on the summer leaves them wanted" {
  marks: List<Mark> = each([], [summer_off(1953)])
  expect report_on(without(school_years(), 29, 30), marks: marks)
    == Report { count: "49 of 50", copies: 49, wanted: ["Vol. 3, No. 10: June 1953"], pauses: 3 }
  expect report_on(without(school_years(), 28, 30), marks: marks).wanted
    == ["Vol. 3, No. 9: May 1953", "Vol. 3, No. 10: June 1953"]
}

test "a whole volume that's lost among empty years is given as between two dates" {
  before = [monthly(1937, 1), monthly(1938, 2), monthly(1939, 3)]
  expect report_on(before[..] + [monthly(1947, 5), monthly(1948, 6)]) == Report {
    count: "60 of 72",
    copies: 60,
    wanted: List.filled_by(
      12,
      at => "Vol. 4, No. {at + 1}: Between December 1939 and January 1947",
    ),
  }
}

test "so is a whole school year" {
  expect report_on(without(school_years(), 20, 30)).wanted
    == List.filled_by(10, at => "Vol. 3, No. {at + 1}: Between June 1952 and September 1953")
}
