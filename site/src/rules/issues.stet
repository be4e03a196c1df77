// An issue is what was published, however many copies of it the society has.
import ./dates { CoverDate }
import ./numbers { Number }

pub data Issue { date: CoverDate, number: Number }

// Whether `other` adds nothing to a shelf that has this issue. Dates only have to overlap, since
// one volunteer writes "March 1923" where another writes "14 March 1923".
pub fn Issue.covers(self, other: Issue) -> Bool {
  claim if self == other { result }
  claim if result {
    every number in other.number.first..=other.number.last {
      @number.first <= number <= @number.last
    }
  }

  claim if result and @number.volume is some(one) and other.number.volume is some(another) {
    one == another
  }

  @number.fills(other.number) and (@date == other.date or @date.overlaps(other.date))
}

// Where there are no volumes, years stand in for them, since the numbers may begin again each year.
pub fn Issue.volumes_until(self, other: Issue) -> Int {
  if @number.volume is some(from) and other.number.volume is some(to) { return to - from }
  Int(other.date.first.year) - @date.first.year
}

pub fn Issue.is_numbered_before(self, other: Issue) -> Bool {
  turns = @volumes_until(other)
  turns > 0 or (turns == 0 and @number.last < other.number.first)
}

spec fn are_distinct(issues: [Issue]) -> Bool {
  every later in 0..issues.size {
    every earlier in 0..later {
      not issues[earlier].covers(issues[later]) and not issues[later].covers(issues[earlier])
    }
  }
}

spec fn count_one_double_twice(one: Issue, other: Issue) -> Bool {
  one.number == other.number
    and one.number.first < one.number.last
    and -3 <= one.date.month() - other.date.month() <= 3
}

// Returns each issue once.
pub fn distinct(copies: [Issue]) -> List<Issue> {
  // Every copy is accounted for, with both numbers of a double, and no issue is made up.
  claim every held in copies { result.any(issue => issue.covers(held)) }
  claim every issue in result { copies.has(issue) }

  // A duplicate fills nothing extra.
  claim are_distinct(result)
  claim every later in 0..result.size {
    every earlier in 0..later { not count_one_double_twice(result[earlier], result[later]) }
  }

  // Of several copies, the one with the most numbers and the most exact date stands for the rest.
  candidates = copies.sorted_by(
    it => (-it.number.width(), it.number.volume is none, Int(it.date.precision), it.date.first)
  )
  var issues = List<Issue>()
  for at, candidate in candidates {
    invariant every done in candidates[..at] { issues.any(issue => issue.covers(done)) }
    invariant every issue in issues { candidates[..at].has(issue) }

    // The widest come first, so a newcomer never covers an issue that's already been kept.
    invariant are_distinct(issues)

    if not issues.any(issue => issue.covers(candidate)) { issues.push(candidate) }
  }

  issues
}

// Puts issues in order of date, and those of one date in order of number.
pub fn in_order(issues: [Issue]) -> List<Issue> {
  issues.sorted_by(it => (it.date.first, it.number.volume else 0, it.number.first))
}
