// Plays out the life of a monthly that names a season on some of its covers, so that the truth is
// known, and checks what the survey makes of it.
import ./calendar { Shade, stripes_of }
import ./dates { CoverDate, Season, month_index }
import ./entries { Entry }
import ./fixtures { census_of }
import ./issues { Issue }
import ./layout { Layout, lay_out }
import ./listings { Listing }
import ./numbers { Number }
import ./papers { Scheme }
import ./rhythm { Rhythm }
import ./run { survey }
import ./span { Span }

type MonthOfYear = Int where 0 <= it < 12

// Which of its season's three months a cover stands for.
table Share   | skipped: Int | months: Int {
  all_three   | 0            | 3
  first_two   | 0            | 2
  last_two    | 1            | 2
  first_month | 0            | 1
  middle      | 1            | 1
  last_month  | 2            | 1
}

// A season cover that `is_combined` has a number for each of its months.
type Paper {
  season: Season,
  is_twice_a_year: Bool,
  share: Share,
  is_combined: Bool,
  has_days: Bool,
  scheme: Scheme,
  volume_start: MonthOfYear,
}

type Few = Int where 0 <= it <= 4

// Months early in the third volume, in which nothing but a season cover came out.
type Rest { from: Few, months: Few }

type Published { issue: Issue, months: Span }

fn Published.is_season(self) -> Bool { @issue.date.is_season() }

// The months of the season cover that stands for this month, if one does.
fn Paper.season_cover_at(self, month: Int) -> Span? {
  into_season = (month + 1 - @season.month) % (if @is_twice_a_year { 6 } else { 12 })
  from = month - into_season + @share.skipped
  months = Span { from, to: from + @share.months - 1 }
  if months.has_month(month) { months } else { none }
}

// Five volumes. The numbering carries on across any `rest`.
fn Paper.published(self, rest: Rest = Rest { from: 0, months: 0 }) -> List<Published> {
  var all = List<Published>(), first = 1
  start = month_index(1950, 1) + @volume_start
  for month in start..start + 60 {
    season = @season_cover_at(month)
    months = season else Span { from: month, to: month }
    if (month - start) % 12 == 0 and @scheme == :yearly_volumes { first = 1 }

    // Two season covers side by side would be a quarterly's.
    parts_seasons = all.last()?.is_season() == true and @season_cover_at(month + 1) is not none
    is_resting =
      season is none and not parts_seasons and 0 <= month - (start + 24 + rest.from) < rest.months
    if months.from != month or is_resting { continue }

    volume = if @scheme == :no_volumes { none } else { some((month - start) / 12 + 1) }
    last = if @is_combined { first + months.to - months.from } else { first }
    date = if season is none {
      CoverDate.over(month, month, :month)
        .map(it => if @has_days { CoverDate.on(it.last) } else { it })
    } else {
      // A winter issue that comes out in the new year is shelved under January.
      shelved = max(month - @share.skipped, month / 12 * 12)
      CoverDate.over(shelved, shelved, :season)
    }

    number = Number { volume, first, last }
    all.push(Published { issue: Issue { date: date else panic("it's in range"), number }, months })
    first = last + 1
  }

  all
}

// The first volume, the issue after it and the newest are spared, and so are the season covers. An
// issue is always left between two of those.
fn survivors(all: [Published], losses: [u8]) -> List<Published> {
  var kept = all.list()
  for loss in losses {
    at = 1 + Int(loss) % (kept.size - 2)
    is_spared = kept[at - 1].months.from < all[0].months.from + 12
      or kept[at].is_season()
      or (kept[at - 1].is_season() and kept[at + 1].is_season())
    if not is_spared { _ = kept.remove(at) }
  }

  kept
}

test "the issues stand in the order in which they came out" (paper: Paper, losses: List<u8>) {
  copies = survivors(paper.published(), losses).map(it => it.issue)
  expect survey(copies.reversed()).spines.map(it => it.printed) == copies
}

test "a lone season cover never changes a monthly's rhythm" (paper: Paper, losses: List<u8>) {
  run = survey(survivors(paper.published(), losses).map(it => it.issue))
  expect run.eras().map(era => era.rhythm) == [:monthly]
}

fn layout_of(kept: [Published]) -> Layout { lay_out(census_of(kept.map(it => it.issue))) }

// The months that have this shade in the overview.
fn months_shaded(layout: Layout, shade: Shade) -> List<Int> {
  stripes_of(layout.items)
    .filter(stripe => stripe.shade == shade)
    .flat_map(stripe => List.filled_by(stripe.months, at => stripe.from + at))
}

// Whether its cover names this month, or this month's season.
fn Published.names(self, month: Int) -> Bool {
  if @is_season() { (month + 1) / 3 == (@months.from + 1) / 3 } else { month == @months.from }
}

fn months_of_run(kept: [Published]) -> List<Int> {
  (from, to) = (kept[0].months.from, kept[kept.size - 1].months.from)
  List.filled_by(to - from + 1, at => from + at)
}

test "a month is paused just if no cover beside it names it or its season" (
  paper: Paper,
  rest: Rest,
) {
  all = paper.published(rest: rest)
  layout = layout_of(all)
  months = months_of_run(all)
  silent = months.filter(month => {
    next = all.count(it => it.months.from < month)
    not all[max(next - 1, 0)..next + 1].any(it => it.names(month))
  })

  expect months_shaded(layout, :paused) == silent
  expect months.filter(it => not layout.pauses_in(Span { from: it, to: it }).is_empty()) == silent

  // Nor does the overview leave any month blank.
  stripes = stripes_of(layout.items)
  expect months.all(month => stripes.any(it => 0 <= month - it.from < it.months))
}

fn is_at_end_of_volume(number: Number, kept: [Published]) -> Bool {
  not kept.any(
    it => it.issue.number.volume == number.volume and it.issue.number.first > number.first
  )
}

test "unbroken numbering beside a season cover wants nothing" (paper: Paper, rest: Rest) {
  expect survey(paper.published(rest: rest).map(it => it.issue)).ghosts().is_empty()
}

fn check_wanted(paper: Paper, kept: [Published]) {
  all = paper.published()
  run = survey(kept.map(it => it.issue))
  expect run.spines.all(it => it.standing == :in_sequence)
    and not run.gaps.any(it => it.is_mistake())

  // Three volumes that lose their ends may pass for a yearly pause.
  lost = all.filter(it => not kept.has(it)).map(it => it.issue.number)
  length = all[all.size - 1].issue.number.last
  if paper.scheme == :yearly_volumes and lost.count(it => it.last == length) >= 3 {
    wanted = run.ghosts().map(it => it.issue.number)
    expect wanted.all(number => lost.has(number))
    expect lost.all(number => wanted.has(number) or is_at_end_of_volume(number, kept))
  } else {
    expect run.ghosts().map(it => it.issue.number.first) == lost.map(number => number.first)
  }

  dates = kept.map(it => it.issue.date) + run.ghosts().map(it => it.issue.date)
  taken = dates.filter(it => not it.is_season()).map(it => it.month())
  expect Set.of(taken).size == taken.size
  expect kept.all(it => taken.count(month => it.names(month)) < 3)
}

test "just the lost issues are wanted, each for a month of its own" (
  paper: Paper,
  losses: List<u8>,
) {
  check_wanted(paper, survivors(paper.published(), losses))
}

type Stretch = Int where 0 <= it < 10

// Loses all the issues between some season covers and the next, after the first volume.
fn without_stretches(all: [Published], stretches: [Stretch]) -> List<Published> {
  seasons = all.filter(it => it.is_season() and it.months.from >= all[0].months.from + 12)
  all.filter(it => {
    passed = seasons.count(season => season.months.from < it.months.from)
    it.is_season() or not (0 < passed < seasons.size and stretches.has(passed % 10))
  })
}

test "season covers are still the monthly's when every issue between them is lost" (
  drawn: Paper,
  stretches: List<Stretch>,
  losses: List<u8>,
) {
  paper = Paper { ..drawn, scheme: :yearly_volumes }
  kept = without_stretches(survivors(paper.published(), losses), stretches)
  expect survey(kept.map(it => it.issue)).eras().map(era => era.rhythm) == [:monthly]
  check_wanted(paper, kept)
}

test "an issue that's lost between two season covers is wanted for the month that it came out" (
  drawn: Paper,
  stretch: Stretch,
) {
  paper = Paper { ..drawn, scheme: :yearly_volumes }
  all = paper.published()
  kept = without_stretches(all, [stretch])
  expect survey(kept.map(it => it.issue)).ghosts().map(it => it.issue.date.month())
    == all.filter(it => not kept.has(it)).map(it => it.months.from)
}

test "two volumes in a row may be lost but for their Winter issues" {
  paper = Paper {
    season: :winter,
    is_twice_a_year: false,
    share: :last_two,
    is_combined: false,
    has_days: false,
    scheme: :yearly_volumes,
    volume_start: 0,
  }

  check_wanted(paper, without_stretches(paper.published(), [1, 2]))
}

type Quarter = Int where 0 <= it < 8
type FewQuarters = List<Quarter> where it.size <= 5

test "a quarterly spell stays quarterly, whatever the monthly's own season covers are" (
  drawn: Paper,
  opens_with_winter: Bool,
  lost: FewQuarters,
) {
  paper = Paper { ..drawn, volume_start: 0 }
  monthlies =
    paper.published().map(it => it.issue).filter(it => it.date.first.year is not (1952 | 1953))
  var spell = List<Issue>()
  for quarter in 0..8 {
    if lost.has(quarter) { continue }
    (year, place) = (1952 + quarter / 4, quarter % 4)
    month = month_index(year, if opens_with_winter { max(3 * place, 1) } else { 3 * place + 3 })
    date = CoverDate.over(month, month, :season) else panic("it's in range")
    spell.push(Issue { date, number: Number.single(year - 1949, place + 1) })
  }

  run = survey(monthlies + spell)
  expect run.spines.filter(it => spell.has(it.printed)).map(it => it.rhythm)
    == List.filled(spell.size, Rhythm.quarterly)
}
