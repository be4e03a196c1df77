// The date on a cover, which may name a day, a month, a season or several of them.
import time { Date }

pub const month_names: List<Text> = [
  "January", "February", "March", "April", "May", "June",
  "July", "August", "September", "October", "November", "December",
]

// A season is shelved under the month in which it begins.
pub table Season | title: Str | month: Int {
  spring         | "Spring"   | 3
  summer         | "Summer"   | 6
  autumn         | "Autumn"   | 9
  winter         | "Winter"   | 12
}

// A cover that says only "Winter 1961" is `either_winter`, since it may open or close that year.
pub type Precision = day | month | season | either_winter

// `first` and `last` are the first and last days that the cover could mean.
pub data CoverDate { first: Date, last: Date, precision: Precision } where first <= last

// Habits change with editors, so a cover is only judged by this many years on each side of it.
pub const nearby_years = 6

// Months are counted from January of the year 0, so that they can be compared and subtracted.
pub fn month_index(year: Int, month: Int) -> Int { year * 12 + month - 1 }

pub fn month_name(index: Int) -> Text { month_names[index % 12] }

// The first month of the season that has this one.
pub fn season_start(index: Int) -> Int { index - (index + 1) % 3 }

pub fn season_end(index: Int) -> Int { season_start(index) + 2 }

pub fn CoverDate.on(day: Date) -> CoverDate { CoverDate { first: day, last: day, precision: :day } }

// Returns the date that runs from one month's index through another's.
pub fn CoverDate.over(from: Int, to: Int, precision: Precision) -> CoverDate? {
  if to < from { return none }
  first = try Date.of(from / 12, from % 12 + 1, 1)
  last = (try Date.of(to / 12, to % 12 + 1, 1)).year_month().last_day()
  CoverDate { first, last, precision }
}

pub fn CoverDate.month(self) -> Int {
  claim result == 12 * Int(@first.year) + @first.month - 1

  month_index(@first.year, @first.month)
}

pub fn CoverDate.last_month(self) -> Int {
  claim result == 12 * Int(@last.year) + @last.month - 1

  month_index(@last.year, @last.month)
}

pub fn CoverDate.is_season(self) -> Bool { @precision is :season | :either_winter }

pub fn CoverDate.is_winter(self) -> Bool { @is_season() and @first.month is 12 | 1 }

pub fn CoverDate.days_until(self, later: CoverDate) -> Int {
  time.days_between(@first, later.first)
}

// A winter that opens its year is shelved under January. For measuring, it's moved back to
// December, a whole season before spring.
pub fn CoverDate.on_schedule(self) -> CoverDate {
  if @precision != :season or @first.month != 1 { return self }
  last = if @last.month == 1 { @month() - 1 } else { @last_month() }
  CoverDate.over(@month() - 1, last, :season) else self
}

// A season has all three of its months, whichever it's shelved under.
pub fn CoverDate.overlaps(self, other: CoverDate) -> Bool {
  if not (@is_season() or other.is_season()) {
    return @first <= other.last and other.first <= @last
  }

  season_start(@month()) <= other.last_month() and season_start(other.month()) <= @last_month()
}

pub fn CoverDate.describe(self) -> Text {
  if @precision == :day { return "{@first.day} {month_name(@month())} {@first.year}" }
  (from, to) = (@period_name(@month()), @period_name(@last_month()))
  if @month() == @last_month() {
    is_late_winter = @precision == :season and @first.month == 12
    next_year = ((Int(@first.year) + 1) % 100).zero_pad(2)
    if is_late_winter { "{from} {@first.year}–{next_year}" } else { "{from} {@first.year}" }
  } else if @first.year == @last.year {
    @describe_with_one_year()
  } else {
    "{from} {@first.year}–{to} {@last.year}"
  }
}

pub fn CoverDate.describe_with_one_year(self) -> Text {
  "{@period_name(@month())}–{@period_name(@last_month())} {@first.year}"
}

fn CoverDate.period_name(self, index: Int) -> Text {
  if @precision == :month { return month_name(index) }
  (Season.all.last_where(season => season.month <= index % 12 + 1) else Season.winter).title
}
