import ./dates { month_index }
import ./fixtures { issues_in }

test "the same numbers in two series are two issues" {
  (volume, number) = (each("1", ""), each("7", "7-8"))
  for year in [1951, 1980] {
    expect distinct(issues_in(["July 1950, 1, {number}", "July {year}, {volume}, {number}"])).size
      == 2
  }
}

type Month = Int where 0 <= it < 24
type Length = Int where 0 <= it < 12
type Dating = day | month | months(more: Length)

fn dated(month: Month, dating: Dating) -> CoverDate {
  from = month_index(1950, 1) + month
  to = if dating is :months(more) { from + more } else { from }
  date = CoverDate.over(from, to, :month) else panic("those are months")
  if dating == :day { CoverDate.on(date.last) } else { date }
}

// Counts the groups that are left once any two dates that overlap, or begin within three months,
// have been joined.
fn count_chains(dates: [CoverDate]) -> Int {
  var groups = List.filled_by(dates.size, at => at)
  for at, one in dates {
    for elsewhere, other in dates {
      overlap = max(one.month(), other.month()) <= min(one.last_month(), other.last_month())
      if overlap or (one.month() - other.month()).abs() <= 3 {
        (kept, joined) = (groups[at], groups[elsewhere])
        groups = groups.map(group => if group == joined { kept } else { group })
      }
    }
  }

  Set.of(groups).size
}

fn check_chains(doubles: [(Month, Dating)], halves: [Month]) {
  dates = doubles.map(((month, dating)) => dated(month, dating))
  copies = dates.map(date => Issue { date, number: Number { volume: 1, first: 7, last: 8 } })
    + halves.map(month => Issue { date: dated(month, :month), number: Number.single(1, 8) })
  lone_halves = halves
    .map(month => month_index(1950, 1) + month)
    .filter(month => not dates.any(date => date.month() <= month <= date.last_month()))

  issues = distinct(copies)
  expect issues.count(it => it.number.first == 7) == count_chains(dates)
  expect issues.count(it => it.number.first == 8) == Set.of(lone_halves).size
}

test "a double is one issue for each chain of its copies, and takes in a half dated like any" (
  doubles: List<(Month, Dating)>,
  halves: List<Month>,
) {
  check_chains(doubles, halves)
}

test "a chain can run through a copy that names many months" {
  check_chains([(5, :day), (0, :months(11)), (9, :month), (12, :month)], [])
}
