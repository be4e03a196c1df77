// Settles which New Year a cover such as "Dec/Jan 1951" is for. As read, it closes the year that it
// gives, but its numbers may show that it opens that year instead.
import ./dates { CoverDate, nearby_years }
import ./issues { Issue }
import ./rhythm { Rhythm }
import ./room { rounded }
import ./run { survey }

// An issue that a cover can be placed by, with the number that it counts as.
type Witness { issue: Issue, rhythm: Rhythm }

// A cover whose year is in doubt. The `witnesses` are in order of date.
type Doubt { cover: Issue, witnesses: List<Witness>, restarts: Bool }

// Returns the date of each of the `unsure` covers. The other copies' years are `sure`.
pub fn settle_new_years(unsure: [Issue], sure: [Issue]) -> Map<Issue, CoverDate> {
  run = survey(sure.filter(it => unsure.any(cover => is_nearby(it, cover))))
  witnesses = run.spines.filter(it => it.is_in_place()).map(it => Witness {
    issue: it.counted(),
    rhythm: if run.has_rhythm { it.rhythm } else { :monthly },
  })

  Map.of(unsure, cover => (cover, Doubt(cover, witnesses, unsure).settled_date()))
}

fn Doubt.new(cover: Issue, witnesses: [Witness], unsure: [Issue]) -> Doubt {
  nearby = witnesses.filter(it => is_nearby(it.issue, cover))
  others = nearby.map(it => it.issue) + unsure.filter(it => is_nearby(it, cover))

  // Numbers that get past a weekly's year never begin again.
  restarts = cover.number.first <= Rhythm.weekly.most_per_year()
    and others.any(it => restart_between(it, cover))

  // Without a volume, a number that comes round each year fits both ends.
  has_volume = cover.number.volume is not none
  known = nearby.filter(it => not restarts or (has_volume and it.issue.number.volume is not none))
  Doubt { cover, witnesses: known, restarts }
}

fn is_nearby(issue: Issue, cover: Issue) -> Bool { cover.months_from(issue) <= 12 * nearby_years }

fn restart_between(one: Issue, other: Issue) -> Bool {
  turns = one.volumes_until(other)
  (turns > 0 and other.number.first <= one.number.last)
    or (turns < 0 and one.number.first <= other.number.last)
}

fn Doubt.settled_date(self) -> CoverDate {
  date = @cover.date
  if @lead() <= 0 { return date }
  CoverDate.over(date.month() - 12, date.last_month() - 12, date.precision)
    else panic("the year came from a date")
}

// A lead is positive if the cover opens its year, negative if it closes it, and 0 if nothing says.
// The issues between the two ends decide, and otherwise the nearest beyond each.
fn Doubt.lead(self) -> Int {
  closing = @cover.date.month()
  between = @witnesses.filter(it => closing - 12 < it.issue.date.month() < closing)
  lead = between.sum(it => @lead_by_order(it))
  if lead != 0 { return lead }

  before = @witnesses.last_where(it => it.issue.date.month() <= closing - 12)
  after = @witnesses.first_where(it => it.issue.date.month() >= closing)
  [before, after].filter_map(it => it).sum(it => @lead_by_distance(it))
}

fn Doubt.lead_by_order(self, witness: Witness) -> Int {
  (own, other) = (@cover.number, witness.issue.number)
  match @volumes_since(witness) {
    -1 => 1
    1 => -1
    0 if own.last < other.first => 1
    0 if other.last < own.first => -1
    0 => @lead_by_distance(witness)
    // That's another series.
    else => 0
  }
}

// Counts on from the witness as if the paper hadn't paused. A pause is likelier between volumes, so
// the cover's own weighs more.
fn Doubt.lead_by_distance(self, witness: Witness) -> Int {
  due = witness.issue.date.month() + @months_since(witness)
  weight = if @volumes_since(witness) == 0 { 2 } else { 1 }
  closing = @cover.date.month()
  if (due - (closing - 12)).abs() < 6 { return weight }
  if (due - closing).abs() < 6 { -weight } else { 0 }
}

// How long after the witness the cover came out, by their numbers.
fn Doubt.months_since(self, witness: Witness) -> Int {
  numbers = @cover.number.first - witness.issue.number.first
  by_rhythm = rounded(12 * numbers, witness.rhythm.per_year)
  if @restarts { return 12 * @volumes_since(witness) + by_rhythm }

  // A monthly with such covers has fewer than twelve numbers a year, which tells over a long loss.
  (oldest, newest) = (@witnesses[0].issue, @witnesses[@witnesses.size - 1].issue)
  (months, risen) = (oldest.months_from(newest), newest.number.first - oldest.number.first)
  if months >= 12 and risen > 0 { rounded(months * numbers, risen) } else { by_rhythm }
}

// Years can't stand in for blank volumes here, since it's the year that's in doubt.
fn Doubt.volumes_since(self, witness: Witness) -> Int {
  (some(from), some(to)) = (witness.issue.number.volume, @cover.number.volume) else return 0
  to - from
}
