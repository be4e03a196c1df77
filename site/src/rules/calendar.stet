// Sums the shelf up as one mark for each month, so that a century fits on a screen.
import ./layout { Item, Unprinted }
import ./rhythm { Rhythm }
import ./span { Span }

pub type Mark =
  | paused
  | held(Rhythm)
  | partly_unprinted
  | unprinted
  | mistake
  | partly_missing
  | missing

// Months of one year that follow each other and have the same mark. `from` is a month's index.
pub data Stripe { key from: Int, months: Int, mark: Mark }

pub fn stripes_of(items: [Item]) -> List<Stripe> {
  marks = marks_of(items.flat_map(item => unfolded(item)))
  var stripes = List<Stripe>()
  for (month, mark) in marks.map((month, mark) => (month, mark)).sorted_by(it => it.0) {
    if month % 12 != 0
        and stripes.last() is some(last)
        and last.mark == mark
        and last.from + last.months == month {
      stripes[stripes.size - 1].months += 1
    } else {
      stripes.push(Stripe { from: month, months: 1, mark })
    }
  }

  stripes
}

// Each ghost of a card keeps its own months.
fn unfolded(item: Item) -> List<Item> {
  :unprinted(row) = item.thing else return [item]
  row.ghosts.map(ghost => Item {
    month: ghost.issue.date.month(),
    thing: :unprinted(Unprinted { mark: row.mark, ghosts: [ghost], contradicted_by: none }),
  })
}

fn marks_of(items: [Item]) -> Map<Int, Mark> {
  var marks = Map<Int, Mark>()
  for at, item in items {
    (mark, months) = mark_of(item)

    // The last mark stops at the end of its year, as the shelf does.
    next = items.get(at + 1)?.month else ((item.month / 12 + 1) * 12)

    // A monthly's season cover leaves its first month to whatever is already there.
    has_season = item.thing is :book(book) | :known(book) and book.spine.season() is not none
    moves_on = has_season and marks.has(item.month) and item.month + 1 < next
    start = if moves_on { item.month + 1 } else { item.month }
    for month in start..max(min(start + months, next), start + 1) {
      marks[month] = combined(marks.get(month) else mark, mark)
    }
  }

  // A monthly's season cover has whichever of its months nothing else has.
  for item in items {
    :book(book) | :known(book) = item.thing else continue
    years = Span.of_years(items[0].month / 12, items[items.size - 1].month / 12)
    season = book.spine.season()?.within(years) else continue
    for month in season.from..=season.to { _ = marks.get_or_insert(month, mark_of(item).0) }
  }

  marks
}

// Returns the item's mark, and how many months that lasts if nothing comes sooner.
fn mark_of(item: Item) -> (Mark, Int) {
  match item.thing {
    :book(book) | :known(book) => {
      spine = book.spine
      mark: Mark = match (item.thing, spine.standing) {
        (:known(_), _) => :missing
        (_, :in_sequence) => :held(spine.rhythm)
        else => :mistake
      }

      (
        mark,
        max(
          spine.rhythm.months * spine.printed.number.width(),
          spine.printed.date.last_month() - item.month + 1,
        ),
      )
    }
    :ghost(ghost, _) => (:missing, ghost.rhythm.months)
    :unprinted(row) => (:unprinted, row.ghosts[0].rhythm.months)
    :pause(gap, _) => (:paused, gap.resumed() - item.month)
    :mistake(gap, _) => (:mistake, gap.after.rhythm.months)
  }
}

// Where a month has several things in it, a loss matters most, then a mistake, and then an issue
// that was never printed.
table combined(earlier: Mark, later: Mark) -> Mark {
  :paused                         | _          => later
  _                               | :paused    => earlier
  :missing                        | :missing   => :missing
  :missing or :partly_missing     | _          => :partly_missing
  _                               | :missing   => :partly_missing
  :mistake                        | _          => :mistake
  _                               | :mistake   => :mistake
  :unprinted                      | :unprinted => :unprinted
  :unprinted or :partly_unprinted | _          => :partly_unprinted
  _                               | :unprinted => :partly_unprinted
  _                               | _          => later
}
