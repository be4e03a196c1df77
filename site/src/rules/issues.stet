// An issue is what was published, however many copies of it the society has.
import ./dates { CoverDate, season_end }
import ./numbers { Number, are_of_two_volumes, comes_before }

// `opening_month` is the month of the year in which the paper's No. 1 came out at that time.
pub data Issue { date: CoverDate, number: Number, opening_month: Int = 1 }

const double_months = 3

// Whether `other` adds nothing to a shelf that has this issue. Dates only have to overlap, since
// one volunteer writes "March 1923" where another writes "14 March 1923". Those of a double only
// have to be near, since each may write a different one of its months.
pub fn Issue.is_duplicated_by(self, other: Issue) -> Bool {
  claim result == is_duplicate(other, self)
  claim if self == other { result }
  claim if result {
    every number in other.number.first..=other.number.last {
      @number.first <= number <= @number.last
    }
  }

  claim if result and @number.volume is some(one) and other.number.volume is some(another) {
    one == another
  }

  // The same numbers in another series are another issue.
  claim if result {
    other.date.month() <= @date.last_month() + 3 and @date.month() <= other.date.last_month() + 3
  }

  @number.fills(other.number)
    and (@date.overlaps(other.date)
      or (@has_double_of(other) and @months_from(other) <= double_months))
}

// The rule as README.md gives it.
pub spec fn is_duplicate(held: Issue, issue: Issue) -> Bool {
  (own, whole) = (held.number, issue.number)
  share_a_day = not (held.date.last < issue.date.first or issue.date.last < held.date.first)
  share_a_season = (held.date.is_season() or issue.date.is_season())
    and (held.date.month() + 1) / 3 <= (issue.date.last_month() + 1) / 3
    and (issue.date.month() + 1) / 3 <= (held.date.last_month() + 1) / 3
  is_same_double = own.first == whole.first and own.last == whole.last and own.first < own.last
  not are_of_two_volumes(own, whole)
    and whole.first <= own.first
    and own.last <= whole.last
    and (share_a_day
      or share_a_season
      or (is_same_double and -3 <= held.date.month() - issue.date.month() <= 3))
}

pub fn Issue.months_from(self, other: Issue) -> Int { (@date.month() - other.date.month()).abs() }

// Whether the two dates could be those of one double issue.
pub fn Issue.is_near(self, other: Issue) -> Bool {
  @date.overlaps(other.date) or @months_from(other) <= double_months
}

// Whether either is a duplicate of the other, in whole or in part.
pub fn Issue.shares_number_with(self, other: Issue) -> Bool {
  claim if is_duplicate(self, other) or is_duplicate(other, self) { result }

  @number.meets(other.number) and (@date.overlaps(other.date) or @is_duplicated_by(other))
}

fn Issue.has_double_of(self, other: Issue) -> Bool {
  @number.first == other.number.first < other.number.last == @number.last
}

// An issue with its duplicates. A double has `twins`, its other copies, and a duplicate of one of
// those is the same issue too.
pub type Pile { pub readonly issue: Issue, twins: List<Issue> }
  claim every twin in @twins { @issue.has_double_of(twin) }

pub fn Pile.new(issue: Issue, copies: [Issue]) -> Pile {
  claim result.issue == issue and every twin in result.twins { copies.has(twin) }
  claim every month: Int {
    if copies.has(issue) and break_off_after(month, issue.number, copies) {
      every twin in result.twins {
        (twin.date.month() <= month) == (issue.date.month() <= month)
      }
    }
  }

  var pile = Pile { issue, twins: [] }
  if issue.number.width() == 1 { return pile }
  alike = copies.filter(it => issue.has_double_of(it))

  // A copy that names many months may begin far off, and still be the link to a nearer one.
  for twin in alike.sorted_by(it => (not issue.is_duplicated_by(it), issue.months_from(it))) {
    if pile.has(twin) { pile.twins.push(twin) }
  }

  pile
}

pub fn Pile.has(self, other: Issue) -> Bool {
  claim if @issue.is_duplicated_by(other) { result }
  claim result
    == (not are_of_two_volumes(@issue.number, other.number)
      and (is_duplicate(other, @issue) or any twin in @twins { is_duplicate(other, twin) }))
  claim if result and not @issue.is_duplicated_by(other) {
    @issue.number.first < @issue.number.last and @issue.number.fills(other.number)
  }

  @issue.number.fills(other.number)
    and (@issue.is_duplicated_by(other) or @twins.any(twin => twin.is_duplicated_by(other)))
}

pub spec fn Pile.is_among(self, copies: [Issue]) -> Bool {
  copies.has(@issue) and every twin in @twins { copies.has(twin) }
}

// Whether any of its copies is near the other issue, and not just the one that it stands at.
pub fn Pile.is_near(self, other: Issue) -> Bool {
  @issue.is_near(other) or @twins.any(twin => twin.is_near(other))
}

// Whether no copy with these issue numbers is dated in the three months after this one.
pub spec fn break_off_after(month: Int, number: Number, copies: [Issue]) -> Bool {
  every held in copies {
    if number.first <= held.number.first and held.number.last <= number.last {
      held.date.last_month() <= month or held.date.month() > month + 3
    }
  }
}

// Whether a copy may be counted as this issue. A double's copies can chain together, but not across
// a break of three months, so two series are never taken for one.
pub spec fn stands_for(issue: Issue, held: Issue, copies: [Issue]) -> Bool {
  issue.number.fills(held.number)
    and (is_duplicate(held, issue) or any twin in copies {
      twin.number.first == issue.number.first < issue.number.last == twin.number.last
        and is_duplicate(held, twin)
    })
    and every month: Int {
      if break_off_after(month, issue.number, copies) {
        (held.date.month() <= month) == (issue.date.month() <= month)
      }
    }
}

// Where there are no volumes, years stand in for them, since the numbers may begin again each year.
pub fn Issue.volumes_until(self, other: Issue) -> Int {
  if @number.volume is some(from) and other.number.volume is some(to) { return to - from }
  shift = if @opening_month == other.opening_month { @opening_month - 1 } else { 0 }
  (other.date.month() - shift).floor_div(12) - (@date.month() - shift).floor_div(12)
}

pub fn Issue.is_numbered_before(self, other: Issue) -> Bool {
  turns = @volumes_until(other)
  turns > 0 or (turns == 0 and @number.last < other.number.first)
}

// Whether the issue numbers never repeat or begin again, whatever the volumes do.
pub spec fn only_rise(issues: [Issue]) -> Bool {
  every later in 0..issues.size {
    every earlier in 0..later { issues[earlier].number.last < issues[later].number.first }
  }
}

// Whether every issue gives its volume, and is numbered after the one before it.
pub spec fn are_numbered_in_order(issues: [Issue]) -> Bool {
  every at in 1..issues.size { comes_before(issues[at - 1].number, issues[at].number) }
}

spec fn are_distinct(issues: [Issue]) -> Bool {
  every later in 0..issues.size {
    every earlier in 0..later {
      not issues[earlier].is_duplicated_by(issues[later])
        and not issues[later].is_duplicated_by(issues[earlier])
    }
  }
}

spec fn count_one_double_twice(one: Issue, other: Issue) -> Bool {
  one.number == other.number
    and one.number.first < one.number.last
    and -3 <= one.date.month() - other.date.month() <= 3
}

// Returns each issue once.
pub fn distinct(copies: [Issue]) -> List<Issue> {
  // Every copy is accounted for, with both numbers of a double, and no issue is made up.
  claim every held in copies { result.any(issue => Pile(issue, copies).has(held)) }
  claim every held in copies {
    any issue in result { stands_for(issue, held, copies) }
  }

  claim every issue in result { copies.has(issue) }

  // A duplicate fills nothing extra.
  claim are_distinct(result)
  claim every later in 0..result.size {
    every earlier in 0..later { not count_one_double_twice(result[earlier], result[later]) }
  }

  candidates = by_precedence(copies)
  var piles = List<Pile>()
  for at, candidate in candidates {
    invariant every done in candidates[..at] { piles.any(pile => pile.has(done)) }
    invariant every pile in piles {
      candidates[..at].has(pile.issue) and pile == Pile(pile.issue, copies)
    }

    // The widest come first, so an issue that's been kept is never a duplicate of a newcomer.
    invariant are_distinct(piles.map(pile => pile.issue))

    if not piles.any(pile => pile.has(candidate)) { piles.push(Pile(candidate, copies)) }
  }

  prove every held in copies {
    every pile in piles {
      if pile.has(held) { stands_for(pile.issue, held, copies) }
    }
  }

  piles.map(pile => pile.issue)
}

// Of several copies, the one with the most numbers and a volume stands for the rest. A double goes
// by its earliest date, and among dates that overlap, the most exact is taken. But a season cover
// keeps its place among others, and a winter its end of the year, so that no gap opens beside it.
fn by_precedence(copies: [Issue]) -> List<Issue> {
  claim is_permutation(result, copies)
  claim every later in 0..result.size {
    every earlier in 0..later {
      result[earlier].number.width() >= result[later].number.width()
    }
  }

  copies
    .map(it => (it, earlier_doubles(it, copies), seasons_like(it, copies)))
    .sorted_by(
      ((it, earlier, alike)) => (
        -it.number.width(),
        it.number.volume is none,
        earlier,
        -alike,
        Int(it.date.precision),
        it.date.first,
      )
    )
    .map(((it, _, _)) => it)
}

fn earlier_doubles(issue: Issue, copies: [Issue]) -> Int {
  if issue.number.width() == 1 { return 0 }
  copies.count(it => issue.has_double_of(it) and it.date.last < issue.date.first)
}

// How many season covers stand in the same month of some year. It's 0 unless this is one, and such
// covers are usual within a year of it.
fn seasons_like(issue: Issue, copies: [Issue]) -> Int {
  if not issue.date.is_season() { return 0 }
  nearby = Set.of(copies.filter(it => it.months_from(issue) <= 12).map(it => it.date))
  if 2 * nearby.count(date => date.is_season()) < nearby.size { return 0 }
  alike = copies.filter(it => it.date.is_season() and it.date.first.month == issue.date.first.month)
  Set.of(alike.map(it => it.date)).size
}

// Puts issues in order of date, and those of one date in order of number. A cover that names only a
// month or a season goes by its number within that.
pub fn in_order(issues: [Issue]) -> List<Issue> {
  claim is_permutation(result, issues)
  claim if are_distinct(issues) { are_distinct(result) }

  var shelf = issues.sorted_by(it => (it.date.first, it.number.volume else 0, it.number.first))
  for at in reverse 0..shelf.size {
    place = if shelf[at].date.is_season() {
      place_in_season(shelf, at)
    } else {
      place_in_month(shelf, at)
    }

    for passed in at..place { shelf.swap(passed, passed + 1) }
  }

  shelf
}

fn place_in_month(shelf: [Issue], at: Int) -> Int {
  cover = shelf[at]
  if cover.date.precision == :day { return at }

  var place = at
  while shelf.get(place + 1) is some(next)
      and next.months_from(cover) == 0
      and next.is_numbered_before(cover) {
    place += 1
  }

  place
}

// A season cover only moves along to where its number fits, so that a misprint doesn't carry it
// off.
fn place_in_season(shelf: [Issue], at: Int) -> Int {
  cover = shelf[at]
  var place = at, previous: Issue? = shelf.get(at - 1)
  for later in at + 1..shelf.size {
    other = shelf[later]
    if other.date.is_season() or other.date.month() > season_end(cover.date.month()) { break }

    // Two issues in one month aren't a monthly's.
    if previous is some(it) and it.months_from(other) == 0 and it.volumes_until(other) == 0 {
      break
    }

    fits = other.is_numbered_before(cover)
      and (previous?.is_numbered_before(other) else true)
      and (shelf.get(later + 1).map(next => cover.is_numbered_before(next)) else true)
    if fits or other.number.is_followed_by(cover.number) { place = later }
    previous = other
  }

  place
}
