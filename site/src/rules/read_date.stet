// Reads a date as a volunteer would copy it from a cover.
import json { Json }
import time { Date }
import ./dates { CoverDate, Precision, Season, month_index, month_names }

// How to read a date such as 3/4/1923.
pub type DateOrder = day_first | month_first
pub DateOrder is Json

// A year outside these is a slip of the finger, and would stretch the shelf by centuries.
const earliest_year = 1700
const latest_year = 2099

type Token = year(Int) | figure(Int) | period(month: Int, precision: Precision)

pub fn read_date(text: Str, order: DateOrder = :day_first) -> CoverDate? {
  match (try tokens_of(text))[..] {
    [:year(year), :figure(month), :figure(day)] => one_day(year, month, day)
    [:figure(a), :figure(b), :year(year)] => if order == :day_first {
      one_day(year, b, a)
    } else {
      one_day(year, a, b)
    }
    [:figure(day), :period(month, :month), :year(year)] => one_day(year, month, day)
    [:period(month, :month), :figure(day), :year(year)] => one_day(year, month, day)
    [:year(year), :period(month, :month), :figure(day)] => one_day(year, month, day)
    [:year(year), :figure(month)] | [:figure(month), :year(year)] => one_period(year, month, :month)
    [:period(month, kind), :year(year)] | [:year(year), :period(month, kind)] =>
      one_period(year, month, if kind == :season and month == 12 { :either_winter } else { kind })
    [:period(12, :season), :year(year), next] if is_year_after(next, year) =>
      one_period(year, 12, :season)
    [:period(from, kind), :period(to, _), :year(year)] => periods_within(year, from, to, kind)
    [:period(from, kind), :period(to, _), :year(year), next] if is_year_after(next, year) =>
      periods(month_index(year, from), month_index(year + 1, to), kind)
    [:period(from, kind), :year(year), :period(to, _), :year(last_year)] =>
      periods(month_index(year, from), month_index(last_year, to), kind)
    else => none
  }
}

// Whether it can be read one way round or the other.
pub fn is_date(text: Str) -> Bool {
  DateOrder.all.any(order => read_date(text, order: order) is not none)
}

// Whether the choice between day first and month first makes any difference to this date.
pub fn depends_on_order(text: Str) -> Bool {
  read_date(text, :day_first) != read_date(text, :month_first)
}

// Whether the date crosses New Year and gives just one of its years, as "Dec/Jan 1951" does.
pub fn leaves_year_open(text: Str) -> Bool {
  tokens_of(text) is some([:period(_, _), :period(_, _), :year(_)])
    and read_date(text) is some(date)
    and date.first.year != date.last.year
}

pub fn is_only_year(text: Str) -> Bool { tokens_of(text) is some([:year(_)]) }

// Whether a date that begins with `start` stops at its year. Only the name of a month or a season
// carries it on, since a figure that stands apart from the year may be the volume.
pub fn stops_at_year(start: Str, rest: Str) -> Bool {
  if not is_only_year(start) { return false }
  next = words_of(rest.replace(";", " ")).first() else return true
  token_of(next) is not some(:period(_, _))
}

fn one_day(year: Int, month: Int, day: Int) -> CoverDate? {
  CoverDate.on(try Date.of(year, month, day))
}

fn one_period(year: Int, month: Int, precision: Precision) -> CoverDate? {
  if not (1 <= month <= 12) { return none }
  periods(month_index(year, month), month_index(year, month), precision)
}

// "Winter/Spring 1961" opens its year, while "Dec/Jan 1961" begins in that December until its
// numbers show otherwise.
fn periods_within(year: Int, from: Int, to: Int, precision: Precision) -> CoverDate? {
  start = if precision == :season and from == 12 { 1 } else { from }
  last_year = if to < start { year + 1 } else { year }
  periods(month_index(year, start), month_index(last_year, to), precision)
}

// One issue covers a year at most.
fn periods(from: Int, to: Int, precision: Precision) -> CoverDate? {
  if to - from >= 12 { none } else { CoverDate.over(from, to, precision) }
}

fn is_year_after(token: Token, year: Int) -> Bool {
  token == :year(year + 1) or token == :figure((year + 1) % 100)
}

fn words_of(text: Str) -> List<Text> {
  var spaced = text.lower_ascii()
  for mark in ["-", "–", "—", "/", ".", ",", "&", "\u{a0}"] { spaced = spaced.replace(mark, " ") }

  spaced.words().list().filter(word => word is not ("of" | "and" | "to")).map(word => Text(word))
}

fn tokens_of(text: Str) -> List<Token>? {
  var tokens = List<Token>()
  for word in words_of(text) { tokens.push(try token_of(word)) }

  tokens
}

fn token_of(word: Str) -> Token? {
  if Season.from_name(if word == "fall" { "autumn" } else { word }) is some(season) {
    return :period(season.month, :season)
  }

  if word.size >= 3
      and month_names.find_where(name => name.lower_ascii().starts_with(word)) is some(at) {
    return :period(at + 1, :month)
  }

  is_ordinal = ["st", "nd", "rd", "th"].any(ending => word.ends_with(ending))
  digits = if is_ordinal { word.first_bytes(word.size - 2) } else { word }
  number = try digits.parse_digits(10)
  if digits.size <= 2 { return :figure(number) }
  if earliest_year <= number <= latest_year { :year(number) } else { none }
}
