// What the volunteer entered for each copy or known issue, and what the page makes of it.
import fields
import json { Json }
import unicode
import ./issues { Issue }
import ./numbers { Number }
import ./read_date { DateOrder, depends_on_order, is_only_year, leaves_year_open, read_date }

// One copy or known issue. Its texts are kept exactly as entered, and are read afresh whenever
// they're needed.
pub data Entry {
  date: Text,
  volume: Text,
  number: Text,
  note: Text = "",
  order: DateOrder = :day_first,
}

Entry is Json
pub Entry is fields.Fields

pub table Problem | message: Str {
  date            | "The date should look like 14 March 1923, March 1923 or Spring 1923."
  only_year       | "The date needs a month or a season, as in March 1923 or Spring 1923."
  volume          | "The volume should look like 12 or XII, or be left blank."
  number          | "The issue number should look like 7, or 7-8 for a double issue."
  one_number      | "A mark is for one issue number, such as 7."
  months          | "The months should look like October 1939 to December 1945, or April 1950."
  kind            | "The kind should be Copy, Known to exist, Never printed or Nothing was printed."
}

pub fn Entry.trimmed(self) -> Entry {
  Entry {
    ..self,
    date: unicode.trim(@date),
    volume: unicode.trim(@volume),
    number: unicode.trim(@number),
    note: unicode.trim(@note),
  }
}

pub fn Entry.has_volume(self) -> Bool { @volume is not ("" | "-" | "–") }

// Both printed numbers, as entered.
pub fn Entry.label(self) -> Text {
  claim if @volume is "" | "-" | "–" {
    result == @number or result == "No. {@number}"
  } else {
    result == "{@volume}, {@number}"
      or result == "{@volume}, No. {@number}"
      or result == "Vol. {@volume}, {@number}"
      or result == "Vol. {@volume}, No. {@number}"
  }

  issue = numbers.labeled(@number, "No.", numbers.issue_words)
  if not @has_volume() { return issue }
  "{numbers.labeled(@volume, "Vol.", numbers.volume_words)}, {issue}"
}

pub fn Entry.date_in_words(self) -> Text {
  date = read_date(@date, order: @order) else return @date
  if leaves_year_open(@date) { date.describe_with_one_year() } else { date.describe() }
}

pub fn Entry.issue(self) -> Issue fails Problem {
  date = read_date(@date, order: @order) else {
    fail if is_only_year(@date) { Problem.only_year } else { Problem.date }
  }

  var volume: Int? = none
  if @has_volume() {
    volume = Int(numbers.read_volume(@volume) else fail Problem.volume)
  }

  (first, last) = numbers.read_issue_numbers(@number) else fail Problem.number
  Issue { date, number: Number { volume, first, last } }
}

pub fn Entry.problem(self) -> Problem? {
  _ = @issue() catch problem { return problem }
  none
}

// The way round that a date in figures was last entered.
pub fn latest_order(entries: [Entry]) -> DateOrder {
  entries.last_where(entry => depends_on_order(entry.date))?.order else :day_first
}
