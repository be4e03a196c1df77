import ./entries { holdings_of }
import ./paste { read_lines }
import ./run { survey }
import ./wording

fn layout_of(text: Str) -> Layout {
  holdings = holdings_of(read_lines(text).map(line => line.entry))
  lay_out(survey(holdings.map(it => it.issue)), holdings)
}

test "everything stands in order of date, with printed numbers as entered" {
  layout = layout_of("Oct 1950 I 9\nJan 1950 I 01\nMar 1950 i 3/4\nSep 1950 I 5\nJan 1950 1 1")
  expect layout.items.map(item => wording.caption(item.thing)) == [
    "Vol. I, No. 01 · Jan 1950",
    "Missing: Vol. 1, No. 2 · February 1950",
    "Vol. i, No. 3/4 · Mar 1950",
    "Paused for 4 months · Between Mar 1950 and Sep 1950",
    "Vol. I, No. 5 · Sep 1950",
    "The numbering jumps · Oct 1950",
    "Vol. I, No. 9 · Oct 1950",
  ]
}

test "a silent year keeps its place, and each decade has a bookend" {
  layout = layout_of("Oct 1938 1 1\nNov 1938 1 2\nJan 1941 1 3")
  expect layout.decades.map(decade => decade.start) == [1930, 1940]
  expect layout.years().map(year => (year.number, year.left))
    == [(1938, 44), (1939, 198), (1940, 302), (1941, 362)]
}

expect layout_of("").decades.is_empty()
