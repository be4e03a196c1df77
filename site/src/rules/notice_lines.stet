// Shortens the wanted list for the notice, by putting each row of issues on one line.
import ./issues { Issue }
import ./layout { Item }
import ./numbers { Number, issue_words, unlabeled, volume_words }
import ./span { Want }
import ./wording

const shortest_row = 3

// One wanted issue, or a row of them.
pub data NoticeLine { wants: List<Want> } where wants.size > 0

// `shelf` has every one of the wants, among whatever else stands there.
pub fn lines_for(wants: [Want], shelf: [Item]) -> List<NoticeLine> {
  // Every wanted issue is on just one line, in order, and nothing else is.
  claim result.flat_map(line => line.wants) == wants

  claim every line in result { line.wants.size != 2 and is_row(line.wants) }

  // Nobody is asked for a number between a line's ends unless it's wanted.
  claim every line in result { fills_its_range(line.wants) }

  // No line reaches across a copy of ours, or an issue that was never printed.
  claim every line in result {
    every at in 1..line.wants.size { stand_together(line.wants[at - 1], line.wants[at], shelf) }
  }

  rows = rows_of(wants, unwanted_before(shelf))
  prove every row in rows {
    every at in 1..row.size { stand_together(row[at - 1], row[at], shelf) }
  }

  var lines = List<NoticeLine>()
  for at, row in rows {
    if row.size >= shortest_row {
      proof row_fills_its_range(row)
      lines.push(NoticeLine { wants: row })
    } else {
      for done, want in row {
        invariant lines.flat_map(line => line.wants) == rows[..at].flat_map(it => it) + row[..done]

        lines.push(NoticeLine { wants: [want] })
      }
    }
  }

  lines
}

fn rows_of(wants: [Want], passed: Map<Issue, Int>) -> List<List<Want>> {
  claim result.flat_map(it => it) == wants
  claim every row in result { row.size > 0 and is_row(row) }
  claim every row in result {
    every at in 1..row.size {
      passed.get(row[at].issue()) is some(count) and passed.get(row[at - 1].issue()) == count
    }
  }

  var rows = List<List<Want>>()
  for done, want in wants {
    invariant rows.flat_map(it => it) == wants[..done]

    spec before = rows
    if edit rows.last() is some(row) and carries_on(row, want, passed) {
      row.push(want)
      spec (earlier, last) = (before[..before.size - 1], before[before.size - 1])
      proof flat_map_join(earlier, [last], it => it)
      proof flat_map_join(earlier, [last + [want]], it => it)
      prove identical(before, earlier + [last]) and identical(rows, earlier + [last + [want]])
    } else {
      rows.push([want])
    }
  }

  rows
}

// Numbers that come round each year can follow each other across a year of our own copies, so the
// two have to be together on the shelf as well.
fn carries_on(row: [Want], next: Want, passed: Map<Issue, Int>) -> Bool {
  last = row[row.size - 1]
  is_sure(last)
    and is_sure(next)
    and printed_number(last).is_followed_by(printed_number(next))
    and passed[last.issue()] == passed[next.issue()]
    and writes_volume_alike(row, next)
}

// For each wanted issue, how many things stand before it that are owned or were never printed.
fn unwanted_before(shelf: [Item]) -> Map<Issue, Int> {
  claim every issue, count in result {
    any at in 0..shelf.size {
      shows(shelf[at], issue) and count == shelf[..at].count(is_unwanted)
    }
  }

  var passed = Map<Issue, Int>(), count = 0
  for item in shelf {
    match item.thing {
      :ghost(ghost, _) => passed[ghost.issue] = count
      :known(book) => passed[book.spine.counted()] = count
      :book(_) | :unprinted(_) => count += 1
      :pause(_, _) | :mistake(_, _) => {}
    }
  }

  passed
}

fn is_sure(want: Want) -> Bool {
  not (want is :ghost(ghost) and ghost.evidence is :number_unsure | :date_unsure)
}

// A neighbor looks for what's on the cover, so a known misprint goes by that.
fn printed_number(want: Want) -> Number {
  if want is :known(book) { book.spine.printed.number } else { want.issue().number }
}

// A line gives its volume once, and that has to be as each known issue's was entered.
fn writes_volume_alike(row: [Want], next: Want) -> Bool {
  own = entered_volume(next) else return true
  earlier = row.last_where(it => entered_volume(it) is not none) else return true
  entered_volume(earlier) == own
}

fn entered_volume(want: Want) -> Text? {
  :known(book) = want else return none
  if book.cover.has_volume() { unlabeled(book.cover.volume, volume_words) } else { none }
}

pub fn NoticeLine.numbers(self) -> Text {
  (first, last) = (@wants[0], @wants[@wants.size - 1])
  if @wants.size == 1 {
    number = wording.numbers_of(first)
    is_guess = first is :ghost(ghost) and ghost.evidence == :number_unsure
    return if is_guess { "{number} (or thereabouts)" } else { number }
  }

  range = "Nos. {bare_number(first)} to {bare_number(last)}"
  volume = printed_number(first).volume else return range
  "Vol. {@wants.filter_map(entered_volume).first() else "{volume}"}, {range}"
}

fn bare_number(want: Want) -> Text {
  match want {
    :ghost(ghost) => "{ghost.issue.number.first}"
    :known(book) => unlabeled(book.cover.number, issue_words)
  }
}

pub fn NoticeLine.date(self) -> Text {
  first = wording.due(@wants[0])
  if @wants.size == 1 { first } else { "{first} to {wording.due(@wants[@wants.size - 1])}" }
}

spec fn on_cover(want: Want) -> Number {
  match want {
    :ghost(ghost) => ghost.issue.number
    :known(book) => book.spine.printed.number
  }
}

// The issues have one volume, or none, and numbers that follow each other. One whose number or
// date is unsure is alone.
spec fn is_row(wants: [Want]) -> Bool {
  (every at in 1..wants.size {
    (before, after) = (on_cover(wants[at - 1]), on_cover(wants[at]))
    after.volume == before.volume and after.first == before.last + 1
  })
    and every want in wants {
      if want is :ghost(ghost) and wants.size > 1 { ghost.evidence is :clear | :volume_end }
    }
}

spec fn fills_its_range(wants: [Want]) -> Bool {
  (from, to) = (on_cover(wants[0]), on_cover(wants[wants.size - 1]))
  every number in from.first..=to.last {
    any want in wants {
      on_cover(want).volume == from.volume and on_cover(want).first <= number <= on_cover(want).last
    }
  }
}

proof fn row_fills_its_range(wants: [Want]) {
  require wants.size > 0 and is_row(wants)
  claim fills_its_range(wants)

  if wants.size > 1 { row_fills_its_range(wants[..wants.size - 1]) }
}

// Both are on the shelf, with the same number of unwanted things before them.
spec fn stand_together(one: Want, other: Want, shelf: [Item]) -> Bool {
  any here in 0..shelf.size {
    any there in 0..shelf.size {
      shows(shelf[here], one.issue())
        and shows(shelf[there], other.issue())
        and shelf[..here].count(is_unwanted) == shelf[..there].count(is_unwanted)
    }
  }
}

spec fn shows(item: Item, issue: Issue) -> Bool {
  match item.thing {
    :ghost(ghost, _) => ghost.issue == issue
    :known(book) => book.spine.counted() == issue
    else => false
  }
}

spec fn is_unwanted(item: Item) -> Bool { item.thing is :book(_) | :unprinted(_) }
