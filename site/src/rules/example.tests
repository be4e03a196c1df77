import ./listings { listings_of }
import ./rhythm { Rhythm }
import ./run { survey }

test "the survey recovers the example's whole history" {
  kept = surviving_copies()
  run = survey(listings_of(kept).map(it => it.issue))
  expect run.eras().map(era => (era.rhythm, era.from / 12, era.to / 12)) == [
    (Rhythm.monthly, 1921, 1925),
    (:weekly, 1926, 1931),
    (:monthly, 1932, 1979),
    (:quarterly, 1980, 2020),
  ]
  expect run.gaps.filter(gap => gap.is_pause()).map(gap => gap.before.printed.date.describe())
    == ["May 1922", "September 1939", "Winter 1996–97"]
  expect run.gaps.filter(gap => gap.is_mistake()).map(gap => gap.after.printed.date.describe())
    == ["January 1966"]
  expect run.spines
      .filter(it => it.standing != :in_sequence)
      .map(it => it.counted_number().describe())
    == ["Vol. 3, No. 3", "Vol. 25, No. 1", "Vol. 77, No. 3"]

  kept_dates = Set.of(kept.map(entry => entry.date))
  lost = List
    .filled_by(100, at => 1921 + at)
    .flat_map(published_in)
    .filter(it => not kept_dates.has(it.date))
  expect run.ghosts().map(ghost => ghost.issue.number.describe())
    == listings_of(lost).map(it => it.issue.number.describe())
}
