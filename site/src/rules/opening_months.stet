// Finds the month in which the paper's numbers begin, so that a year can stand in for a volume.
import ./dates { month_index, nearby_years }
import ./issues { Issue }

// Returns that month, from 1 to 12, for each year that has one of the issues.
pub fn opening_months_by_year(issues: [Issue]) -> Map<Int, Int> {
  firsts = Set.of(issues.filter(it => it.number.first == 1).map(it => it.date.month()))
  var months = Map<Int, Int>()
  for issue in issues {
    year = Int(issue.date.first.year)
    if not months.has(year) { months[year] = opening_month_near(year, firsts) }
  }

  months
}

// The month of the year that has the most No. 1s. It takes two to show that it isn't January.
fn opening_month_near(year: Int, firsts: Set<Int>) -> Int {
  var opening = 1, most = 1
  for month in 1..=12 {
    var count = 0
    for near in year - nearby_years..=year + nearby_years {
      if firsts.has(month_index(near, month)) { count += 1 }
    }

    if count > most { (opening, most) = (month, count) }
  }

  opening
}
