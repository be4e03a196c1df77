// The many ways in which a volunteer may write one copy's numbers.
import ./entries { Entry }
import ./fixtures { entries_pasted }
import ./numbers { Number, issue_words, unlabeled, volume_words }
import ./paste { read_lines }
import ./spreadsheet { to_csv }

pub type Digits = plain | padded | roman | small_roman | with_stop

pub table VolumeWord | text: Str {
  no_word            | ""
  vol                | "Vol. "
  tight              | "vol."
  capitals           | "VOL "
  volume             | "Volume "
  letter             | "v. "
}

pub table IssueWord | text: Str {
  no_word           | ""
  no                | "No. "
  tight             | "no."
  nos               | "Nos. "
  capitals          | "NUMBER "
  issue             | "Issue "
  iss               | "Iss. "
  nr                | "Nr "
  numero            | "№ "
  hash              | "#"
}

// What follows the first figure. A double's last number is `more` past its first.
pub table Ending | text: Str | more: Int {
  nothing        | ""        | 0
  letter         | "a"       | 0
  capital        | "B"       | 0
  hyphen         | "-"       | 1
  dash           | "–"       | 2
  spaced_hyphen  | " - "     | 1
  slash          | "/"       | 1
  spaced_slash   | " / "     | 1
  ampersand      | " & "     | 1
  plus           | "+"       | 1
  spaced_plus    | " + "     | 1
  word           | " and "   | 1
  capital_word   | " AND "   | 1
}

pub table Separator | text: Str {
  comma             | ", "
  tight_comma       | ","
  semicolon         | "; "
  tab               | "\t"
  space             | " "
}

pub type Count = Int where 1 <= it <= 120

pub data Form {
  volume: Count?,
  volume_word: VolumeWord,
  volume_digits: Digits,
  number: Count,
  issue_word: IssueWord,
  issue_digits: Digits,
  ending: Ending,
  separator: Separator,
  has_note: Bool,
}

fn written(count: Int, digits: Digits) -> Text {
  tens = ["", "X", "XX", "XXX", "XL", "L", "LX", "LXX", "LXXX", "XC", "C", "CX", "CXX"]
  units = ["", "I", "II", "III", "IV", "V", "VI", "VII", "VIII", "IX"]
  roman = "{tens[count / 10]}{units[count % 10]}"
  match digits {
    :plain => "{count}"
    :padded => count.zero_pad(3)
    :roman => roman
    :small_roman => roman.lower_ascii()
    :with_stop => "{count}."
  }
}

pub fn Form.volume_on_spine(self) -> Text? { written(try @volume, @volume_digits) }

pub fn Form.number_on_spine(self) -> Text {
  // A letter comes straight after a digit.
  has_letter = @ending is :letter | :capital
  digits: Digits = if has_letter and @issue_digits != :padded { :plain } else { @issue_digits }
  last = if @ending.more > 0 { written(@number + @ending.more, digits) } else { "" }
  "{written(@number, digits)}{@ending.text}{last}"
}

pub fn Form.label(self) -> Text {
  issue = "{if @issue_word == :no_word { "No. " } else { @issue_word.text }}{@number_on_spine()}"
  volume = @volume_on_spine() else return issue
  "{if @volume_word == :no_word { "Vol. " } else { @volume_word.text }}{volume}, {issue}"
}

pub fn Form.entry(self, date: Str) -> Entry {
  // With neither columns nor a volume, a note would stand where the issue number does.
  can_have_note = @separator != :space or @volume is not none
  Entry {
    date,
    volume: @volume_on_spine().map(it => "{@volume_word.text}{it}") else "",
    number: "{@issue_word.text}{@number_on_spine()}",
    note: if @has_note and can_have_note { "Box 4" } else { "" },
  }
}

pub fn Form.line(self, date: Str) -> Text {
  entry = @entry(date)
  [entry.date, entry.volume, entry.number].join(@separator.text)
    + (if entry.note.is_empty() { "" } else { "{@separator.text}{entry.note}" })
}

fn check_form(form: Form) {
  entry = form.entry("May 1950")
  expect entries_pasted(form.line("May 1950")) == [entry]
  expect entries_pasted(to_csv([:held(entry)])) == [entry]
  expect entry.issue().number == Number {
    volume: form.volume.map(it => Int(it)),
    first: form.number,
    last: form.number + form.ending.more,
  }

  expect entry.label() == form.label()
  expect unlabeled(entry.number, issue_words) == form.number_on_spine()
  expect unlabeled(entry.volume, volume_words) == (form.volume_on_spine() else "")
}

test "numbers in any form are understood, and kept as entered" (forms: List<Form>) {
  for form in forms { check_form(form) }
}

type Thousands = Int where 999 <= it <= 99_997

// A line may be under a heading that has a column for each of its cells.
type Large {
  volume: Count?,
  number: Thousands,
  issue_word: IssueWord,
  ending: Ending,
  separator: Separator,
  has_note: Bool,
  has_heading: Bool,
}

fn Large.entry(self, date: Str) -> Entry {
  last = if @ending.more > 0 { (@number + @ending.more).with_commas() } else { "" }
  Entry {
    date,
    volume: @volume.map(it => "{it}") else "",
    number: "{@issue_word.text}{Int(@number).with_commas()}{@ending.text}{last}",
    note: if @has_note and (@separator != :space or @volume is not none) { "Box 4" } else { "" },
  }
}

fn Large.text(self, date: Str) -> Text {
  entry = @entry(date)
  count = if entry.note.is_empty() { 3 } else { 4 }
  line = [entry.date, entry.volume, entry.number, entry.note][..count].join(@separator.text)
  if not @has_heading or (@separator == :space and @volume is none) { return line }
  "{["Date", "Volume", "Issue", "Note"][..count].join(@separator.text)}\n{line}"
}

test "a number with a thousands comma is shelved whole, or refused among cells parted by bare commas" (
  form: Large,
) {
  for date in ["May 1950", "14 May 1950", "May 14, 1950", "1950-05-14"] {
    entry = form.entry(date)
    expect entries_pasted(to_csv([:held(entry)])) == [entry]
    [line] = read_lines(form.text(date))[..] else panic("there's one line")
    if form.separator == :tight_comma and line.problem() is not none { continue }

    expect line.entry == entry and line.problem() is none
    expect entry.issue().number == Number {
      volume: form.volume.map(it => Int(it)),
      first: form.number,
      last: form.number + form.ending.more,
    }
  }
}
