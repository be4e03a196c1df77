// Sums the shelf up as one shade for each month, so that a century fits on a screen.
import ./layout { Item, Unprinted }
import ./rhythm { Rhythm }
import ./span { Span }

pub type Shade =
  | paused
  | held(Rhythm)
  | partly_unprinted
  | unprinted
  | mistake
  | partly_missing
  | missing

// Months of one year that follow each other and have the same shade. `from` is a month's index.
pub data Stripe { key from: Int, months: Int, shade: Shade }

pub fn stripes_of(items: [Item]) -> List<Stripe> {
  shades = shades_of(items.flat_map(item => unfolded(item)))
  var stripes = List<Stripe>()
  for (month, shade) in shades.map((month, shade) => (month, shade)).sorted_by(it => it.0) {
    if month % 12 != 0
        and stripes.last() is some(last)
        and last.shade == shade
        and last.from + last.months == month {
      stripes[stripes.size - 1].months += 1
    } else {
      stripes.push(Stripe { from: month, months: 1, shade })
    }
  }

  stripes
}

// Each ghost of a card keeps its own months.
fn unfolded(item: Item) -> List<Item> {
  :unprinted(row) = item.thing else return [item]
  row.ghosts.map(ghost => Item {
    month: ghost.issue.date.month(),
    thing: :unprinted(Unprinted { mark: row.mark, ghosts: [ghost], contradicted_by: none }),
  })
}

fn shades_of(items: [Item]) -> Map<Int, Shade> {
  var shades = Map<Int, Shade>()
  for at, item in items {
    (shade, months) = shade_of(item)

    // The last shade stops at the end of its year, as the shelf does.
    next = items.get(at + 1)?.month else ((item.month / 12 + 1) * 12)

    // A monthly's season cover leaves its first month to whatever is already there.
    has_season = item.thing is :book(book) | :known(book) and book.spine.season() is not none
    moves_on = has_season and shades.has(item.month) and item.month + 1 < next
    start = if moves_on { item.month + 1 } else { item.month }
    for month in start..max(min(start + months, next), start + 1) {
      shades[month] = combined(shades.get(month) else shade, shade)
    }
  }

  // A monthly's season cover has whichever of its months nothing else has.
  for item in items {
    :book(book) | :known(book) = item.thing else continue
    years = Span.of_years(items[0].month / 12, items[items.size - 1].month / 12)
    season = book.spine.season()?.within(years) else continue
    for month in season.from..=season.to { _ = shades.get_or_insert(month, shade_of(item).0) }
  }

  shades
}

// Returns the item's shade, and how many months that lasts if nothing comes sooner.
fn shade_of(item: Item) -> (Shade, Int) {
  match item.thing {
    :book(book) | :known(book) => {
      spine = book.spine
      shade: Shade = match (item.thing, spine.standing) {
        (:known(_), _) => :missing
        (_, :in_sequence) => :held(spine.rhythm)
        else => :mistake
      }

      (
        shade,
        max(
          spine.rhythm.months * spine.printed.number.width(),
          spine.printed.date.last_month() - item.month + 1,
        ),
      )
    }
    :ghost(ghost, _) => (:missing, ghost.rhythm.months)
    :unprinted(row) => (:unprinted, row.ghosts[0].rhythm.months)
    :pause(gap, _) => (:paused, gap.resumed() - item.month)
    :mistake(gap, _) => (:mistake, gap.after.rhythm.months)
  }
}

// Where a month has several things in it, a loss matters most, then a mistake, and then an issue
// that was never printed.
table combined(earlier: Shade, later: Shade) -> Shade {
  :paused                         | _          => later
  _                               | :paused    => earlier
  :missing                        | :missing   => :missing
  :missing or :partly_missing     | _          => :partly_missing
  _                               | :missing   => :partly_missing
  :mistake                        | _          => :mistake
  _                               | :mistake   => :mistake
  :unprinted                      | :unprinted => :unprinted
  :unprinted or :partly_unprinted | _          => :partly_unprinted
  _                               | :unprinted => :partly_unprinted
  _                               | _          => later
}
