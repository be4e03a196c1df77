// The dates of lost issues, above all those that are lost beside a pause.
import ./dates { month_index }
import ./fixtures { Report, five_years, issues_in, monthly, report_on, school_years, without }
import ./gaps { Evidence, Ghost }
import ./marks { Mark }
import ./papers { day_after, day_of }
import ./run { survey }
import ./span { Span }

fn expected(
  before: Str,
  after: Str,
  rhythm: Rhythm,
  count: Int,
  is_spread: Bool = false,
) -> List<Text> {
  issues = issues_in([before, after])
  List.filled_by(
    count,
    place => date_between(issues[0].date, issues[1].date, rhythm, place, count, is_spread)
      .describe(),
  )
}

test "a lost issue is dated as its neighbors are" {
  expect expected("1950-02-18 1 7", "1950-03-11 1 10", :weekly, 2)
    == ["25 February 1950", "4 March 1950"]
  expect expected("Jul-Aug 1950 1 7-8", "Nov 1950 1 11", :monthly, 2)
    == ["September 1950", "October 1950"]
  expect expected("Summer 1950 1 2", "Spring 1951 2 1", :quarterly, 2)
    == ["Autumn 1950", "Winter 1950–51"]
  expect expected("Spring-Summer 1950 1 1", "Summer 1951 1 4", :quarterly, 2, is_spread: true)
    == ["Autumn 1950", "Winter 1950–51"]
  expect expected("Jan 1950 1 1", "Jan 1951 1 3", :monthly, 1, is_spread: true) == ["July 1950"]
}

fn summer_off(year: Int) -> Mark {
  Mark { subject: :months(Span { from: month_index(year, 7), to: month_index(year, 8) }) }
}

test "a volume's lost last numbers follow straight on, and a mark on the summer leaves them wanted" {
  marks: List<Mark> = each([], [summer_off(1953)])
  expect report_on(without(school_years(), 29, 30), marks: marks)
    == Report { count: "49 of 50", copies: 49, wanted: ["Vol. 3, No. 10: June 1953"], pauses: 3 }
  expect report_on(without(school_years(), 28, 30), marks: marks).wanted
    == ["Vol. 3, No. 9: May 1953", "Vol. 3, No. 10: June 1953"]
}

test "a whole volume that's lost among empty years is given as between two dates" {
  before = monthly(1937, 1) + monthly(1938, 2) + monthly(1939, 3)
  expect report_on(before + monthly(1947, 5) + monthly(1948, 6)) == Report {
    count: "60 of 72",
    copies: 60,
    wanted: List.filled_by(
      12,
      at => "Vol. 4, No. {at + 1}: Between December 1939 and January 1947",
    ),
  }
}

test "so is a whole school year" {
  expect report_on(without(school_years(), 20, 30)).wanted
    == List.filled_by(10, at => "Vol. 3, No. {at + 1}: Between June 1952 and September 1953")
}

test "a volume's last number follows straight on from a double, whichever month that gives" {
  lines = school_years()
  double: Text = "{each("April", "May", "Apr-May")} 1953, 3, 8-9"
  expect report_on(lines[..27] + [double] + lines[30..]).wanted == ["Vol. 3, No. 10: June 1953"]
}

test "last numbers that other volumes have after their summer break aren't given as the summer's" {
  covers = "Jan 1, Feb 2, Mar 3, Apr 4, May 5, June 6, Sep 7, Oct 8, Nov 9, Dec 10"
  lines = five_years(covers, without: ["Sep 1953", "Oct 1953", "Nov 1953", "Dec 1953"])
  expect report_on(lines).wanted
    == List.filled_by(4, at => "Vol. 4, No. {at + 7}: Between June 1953 and January 1954")
}

test "a whole volume that's lost at a change of rhythm is only dated if it fills the time" {
  monthlies = monthly(1938, 1) + monthly(1939, 2)
  (year, due) = each((1941, "January 1940"), (1943, "Between December 1939 and January 1943"))
  quarterlies = ["Jan {year}, 4, 1", "Apr {year}, 4, 2", "Jul {year}, 4, 3", "Oct {year}, 4, 4"]
  expect report_on(monthlies + quarterlies).wanted[0] == "Vol. 3, No. 1: {due}"
}

test "a year's odd week is no pause, so a weekly's lost volumes keep their dates" {
  days = List.filled_by(522, week => day_after(day_of(1938, 1, 1), week, :weekly))
  lines = days.filter(day => day.year is not 1940..=1945).map(day => {
    "{day}, {day.year - 1937}, {days.count(it => it.year == day.year and it <= day)}"
  })

  wanted = report_on(lines).wanted
  expect wanted[0] == "Vol. 3, No. 1: 6 January 1940"
    and not wanted.any(it => it.contains("Between"))
}

type Years = Int where 0 <= it <= 7

// Eight volumes, one to a year. The paper takes up to a quarter of each year off, after the last
// number or else halfway. It also stops for some `empty_years` before Vol. 6.
type Paper { rhythm: Rhythm, time_off: u8, breaks_halfway: Bool, empty_years: Years }

fn Paper.length(self) -> Int {
  @rhythm.per_year - Int(@time_off) % (@rhythm.per_year / 4 + 1)
}

fn Paper.issue(self, at: Int) -> Issue {
  (volume, place) = (at / @length(), at % @length())
  year = volume + (if volume >= 5 { @empty_years } else { 0 })
  is_after_break = @breaks_halfway and place >= @length() / 2
  periods = year * @rhythm.per_year
    + place
    + (if is_after_break { @rhythm.per_year - @length() } else { 0 })
  date = CoverDate.on(day_after(day_of(1920, 9, 10), periods, @rhythm))
  Issue { date, number: Number.single(volume + 1, place + 1) }
}

// Loses one row of issues from Vols. 4 to 6. Returns each ghost, with the issue that it stands for.
fn Paper.ghosts(self, from: u8, more: u8) -> List<(Ghost, Issue)> {
  all = List.filled_by(8 * @length(), at => @issue(at))
  start = 3 * @length() + Int(from) % (3 * @length())
  end = start + 1 + Int(more) % (6 * @length() - start)
  survey(all[..start] + all[end..]).ghosts().map(ghost => {
    lost = all[start..end].first_where(it => it.number == ghost.issue.number)
    (ghost, lost else panic("{ghost.issue.number.describe()} wasn't lost"))
  })
}

test "a lost issue is given its own date, or else two dates that it came out between" (
  paper: Paper,
  from: u8,
  more: u8,
) {
  for (ghost, lost) in paper.ghosts(from, more) {
    if ghost.evidence == :date_unsure {
      expect ghost.window.0.last < lost.date.first < ghost.window.1.first
    } else {
      expect ghost.issue.date.first <= lost.date.first <= ghost.issue.date.last
    }
  }
}

// A mark goes by where a ghost is drawn, so none that's true can then cover one.
test "no lost issue is drawn in a yearly break between volumes" (
  rhythm: Rhythm,
  time_off: u8,
  from: u8,
  more: u8,
) {
  paper = Paper { rhythm, time_off, breaks_halfway: false, empty_years: 0 }
  for (ghost, lost) in paper.ghosts(from, more) {
    expect ghost.issue.date.month() == lost.date.month()
  }
}

test "a fortnight off each year is no odd week" {
  paper = Paper { rhythm: :fortnightly, time_off: 1, breaks_halfway: true, empty_years: 0 }
  expect paper.ghosts(0, 24).map(it => it.0.evidence) == List.filled(25, Evidence.date_unsure)
}
