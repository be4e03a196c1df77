// Volume and issue numbers, as printed on a cover.
import ./commas { without_thousands_commas }

pub type Figure = Int where 0 <= it <= 99_999

// The numbers that an issue fills. They differ for a double issue, such as 7–8.
pub data Number { volume: Int?, first: Int, last: Int } where first <= last

pub fn Number.single(volume: Int?, number: Int) -> Number {
  Number { volume, first: number, last: number }
}

pub fn Number.width(self) -> Int { @last - @first + 1 }

// A volume that was left blank matches any.
pub spec fn are_of_two_volumes(one: Number, other: Number) -> Bool {
  one.volume is some(first) and other.volume is some(second) and first != second
}

pub spec fn comes_before(earlier: Number, later: Number) -> Bool {
  earlier.volume is some(from)
    and later.volume is some(to)
    and (from < to or (from == to and earlier.last < later.first))
}

pub fn Number.fills(self, other: Number) -> Bool {
  claim result
    == (not are_of_two_volumes(self, other) and @first <= other.first <= other.last <= @last)

  shares_volume = @volume == other.volume or @volume is none or other.volume is none
  shares_volume and @first <= other.first and other.last <= @last
}

// Whether the two have any number in common.
pub fn Number.meets(self, other: Number) -> Bool {
  @first <= other.last and @fills(Number.single(other.volume, max(@first, other.first)))
}

pub fn Number.meets_in_one_volume(self, other: Number) -> Bool {
  @volume is not none and @volume == other.volume and @meets(other)
}

// Whether the other has the next issue number, and just the same volume, or none if this has none.
pub fn Number.is_followed_by(self, next: Number) -> Bool {
  claim result == (@volume == next.volume and next.first - @last == 1)

  @volume == next.volume and next.first == @last + 1
}

// Whether the other has the next issue number, in this volume or the next. A blank matches any.
pub fn Number.is_followed_in_this_or_next_volume(self, next: Number) -> Bool {
  claim result
    == (next.first - @last == 1
      and if @volume is some(from) and next.volume is some(to) { to == from or to == from + 1 })

  if next.first != @last + 1 { return false }
  (some(from), some(to)) = (@volume, next.volume) else return true
  from <= to <= from + 1
}

// Whether it takes more than a whole volume to get from this number to the later one.
pub fn Number.is_a_volume_behind(self, later: Number) -> Bool {
  (some(from), some(to)) = (@volume, later.volume) else return false
  to > from + 1 or (to == from + 1 and later.first > @last)
}

// This is for numbers that the page has worked out. Those on a copy are shown by `Entry.label`.
pub fn Number.describe(self) -> Text {
  issue = if @first == @last { "No. {@first}" } else { "No. {@first}–{@last}" }
  if @volume is some(volume) { "Vol. {volume}, {issue}" } else { issue }
}

pub const volume_words: List<Text> = ["volume", "vol", "v"]

pub const issue_words: List<Text> = [
  "numbers", "number", "issues", "issue", "iss", "nos", "no", "nr", "№", "#",
]

// A wider range is more likely a bound volume or a slip than one issue.
const widest_issue = 12

// Reads "12", "XII" or "Vol. 12". No paper has a thousand volumes, so it takes no comma.
pub fn read_volume(text: Str) -> Figure? {
  lower = text.lower_ascii()
  read_figure(lower) else read_figure(try without_word(lower, volume_words))
}

// Reads "7", "No. 07", "7a", "1,021", or a double issue's "7-8", "7/8" or "7 & 8", as its first and
// last.
pub fn read_issue_numbers(text: Str) -> (Figure, Figure)? {
  lower = without_thousands_commas(text).lower_ascii()
  bare = without_word(lower, issue_words) else lower
  for (mark, widest) in [
    ("-", widest_issue),
    ("–", widest_issue),
    ("—", widest_issue),
    (" to ", widest_issue),
    ("/", 2),
    ("&", 2),
    ("+", 2),
    (" and ", 2),
  ] {
    (before, some(after)) = bare.cut_text(mark) else continue
    (first, last) = (try read_figure(before), try read_figure(after))
    return if first < last < Int(first) + widest { (first, last) } else { none }
  }

  number = try (read_figure(bare) else read_lettered(bare))
  (number, number)
}

// Puts "Vol." or "No." before a printed number, unless it was entered with a word of its own.
pub fn labeled(text: Str, label: Str, words: [Text]) -> Text {
  claim result == text or result == "{label} {text}"

  lower = text.lower_ascii()
  has_word = read_figure(lower) is none and without_word(lower, words) is not none
  if has_word { text } else { "{label} {text}" }
}

// A printed number as entered, but for any word before it, for which a spine has no room.
pub fn unlabeled(text: Str, words: [Text]) -> Text {
  claim text.ends_with(result)

  lower = text.lower_ascii().trim()
  if read_figure(lower) is not none { return text }
  rest = without_word(lower, words) else return text
  text.strip_prefix(text.first_bytes(text.size - rest.size)) else text
}

fn without_word(text: Str, words: [Text]) -> Text? {
  word = try words.first_where(it => text.starts_with(it))
  rest = try text.strip_prefix(word)
  (rest.strip_prefix(".") else rest).trim()
}

fn read_figure(text: Str) -> Figure? {
  bare = text.trim().strip_suffix(".") else text.trim()
  Figure.of(try (bare.parse_digits(10) else read_roman(bare)))
}

// Editors who had used a number twice often added a letter to it.
fn read_lettered(text: Str) -> Figure? {
  digits = try (text.strip_suffix("a") else text.strip_suffix("b"))
  Figure.of(try digits.parse_digits(10))
}

const roman_parts: List<(Text, Int)> = [
  ("c", 100), ("xc", 90), ("l", 50), ("xl", 40), ("x", 10), ("ix", 9), ("v", 5), ("iv", 4),
  ("i", 1),
]

fn read_roman(text: Str) -> Int? {
  var rest = text, total = 0
  for (letters, value) in roman_parts {
    while rest.strip_prefix(letters) is some(shorter) {
      rest = shorter
      total += value
    }
  }

  if rest.is_empty() and total > 0 { total } else { none }
}
