// Shortens the wanted list for the notice, by putting each row of issues on one line.
import ./issues { Issue }
import ./layout { Item, Thing }
import ./numbers { Number, issue_words, unlabeled, volume_words }
import ./span { Want }
import ./wording

const shortest_row = 3

// One wanted issue, or a row of them.
pub data Line { wants: List<Want> } where wants.size > 0

// `shelf` has every one of the wants, among whatever else stands there.
pub fn lines_for(wants: [Want], shelf: [Item]) -> List<Line> {
  rows_of(wants, unwanted_before(shelf)).flat_map(row => {
    if row.size >= shortest_row {
      [Line { wants: row }]
    } else {
      row.map(it => Line { wants: [it] })
    }
  })
}

fn rows_of(wants: [Want], passed: Map<Issue, Int>) -> List<List<Want>> {
  var rows = List<List<Want>>()
  for want in wants {
    if edit rows.last() is some(row) and carries_on(row, want, passed) {
      row.push(want)
    } else {
      rows.push([want])
    }
  }

  rows
}

// Numbers that come round each year can follow each other across a year of our own copies, so the
// two have to be together on the shelf as well.
fn carries_on(row: [Want], next: Want, passed: Map<Issue, Int>) -> Bool {
  last = row[row.size - 1]
  is_sure(last)
    and is_sure(next)
    and printed_number(last).is_followed_by(printed_number(next))
    and passed[last.issue()] == passed[next.issue()]
    and writes_volume_alike(row, next)
}

// For each wanted issue, how many things stand before it that are owned or were never printed.
fn unwanted_before(shelf: [Item]) -> Map<Issue, Int> {
  var passed = Map<Issue, Int>(), count = 0
  for item in shelf {
    match item.thing {
      :ghost(ghost, _) => passed[ghost.issue] = count
      :known(book) => passed[book.spine.counted()] = count
      :book(_) | :unprinted(_) => count += 1
      :pause(_, _) | :mistake(_, _) => {}
    }
  }

  passed
}

fn is_sure(want: Want) -> Bool {
  not (want is :ghost(ghost) and ghost.evidence is :number_unsure | :date_unsure)
}

// A neighbor looks for what's on the cover, so a known misprint goes by that.
fn printed_number(want: Want) -> Number {
  if want is :known(book) { book.spine.printed.number } else { want.issue().number }
}

// A line gives its volume once, and that has to be as each known issue's was entered.
fn writes_volume_alike(row: [Want], next: Want) -> Bool {
  own = entered_volume(next) else return true
  earlier = row.last_where(it => entered_volume(it) is not none) else return true
  entered_volume(earlier) == own
}

fn entered_volume(want: Want) -> Text? {
  :known(book) = want else return none
  if book.cover.has_volume() { unlabeled(book.cover.volume, volume_words) } else { none }
}

pub fn Line.numbers(self) -> Text {
  (first, last) = (@wants[0], @wants[@wants.size - 1])
  if @wants.size == 1 {
    number = wording.numbers_of(first)
    is_guess = first is :ghost(ghost) and ghost.evidence == :number_unsure
    return if is_guess { "{number} (or thereabouts)" } else { number }
  }

  range = "Nos. {bare_number(first)} to {bare_number(last)}"
  volume = printed_number(first).volume else return range
  "Vol. {@wants.filter_map(entered_volume).first() else "{volume}"}, {range}"
}

fn bare_number(want: Want) -> Text {
  match want {
    :ghost(ghost) => "{ghost.issue.number.first}"
    :known(book) => unlabeled(book.cover.number, issue_words)
  }
}

pub fn Line.date(self) -> Text {
  first = wording.due(@wants[0])
  if @wants.size == 1 { first } else { "{first} to {wording.due(@wants[@wants.size - 1])}" }
}
