// A made-up century of a village paper, for the page to show until it has a real one. It's built as
// entries, so the page has to infer its history as it would any other's.
import random
import time { Date }
import ./dates { CoverDate, Season, month_name }
import ./entries { Entry }

pub const title: Text = "The Wenlow Lantern"

pub fn surviving_copies() -> List<Entry> {
  var rng = random.new(1921), kept = List<Entry>()
  for year in 1921..=2020 {
    for entry in published_in(year) {
      roll = rng.below(100)
      if is_known_lost(entry.date) or roll < percent_lost(year) { continue }
      kept.push(misprinted(entry))
      if roll >= 97 or entry.date == "March 1921" {
        kept.push(Entry { ..misprinted(entry), note: "Gift of Mrs. Ashby" })
      }
    }
  }

  kept
}

fn published_in(year: Int) -> List<Entry> {
  match year {
    1921 | 1956 | 1974 => months(year, 1, 6) + [summer_double(year)] + months(year, 9, 12)
    1922 => months(year, 1, 5)
      + List.filled_by(3, at => cover(year, "{month_name(9 + at)} {year}", 6 + at))
    1926..=1931 => saturdays(year)
    1939 => months(year, 1, 9)
    1940..=1945 | 1997 | 1998 => []
    1980..=2020 => Season.all.map(season => cover(year, "{season.title} {year}", Int(season) + 1))
    else => months(year, 1, 12)
  }
}

fn months(year: Int, from: Int, to: Int) -> List<Entry> {
  List.filled_by(to - from + 1, at => cover(year, "{month_name(from + at - 1)} {year}", from + at))
}

fn summer_double(year: Int) -> Entry { Entry { ..cover(year, "Jul-Aug {year}", 7), number: "7-8" } }

fn saturdays(year: Int) -> List<Entry> {
  first = Date.of(year, 1, 1) else panic("that's a date")
  last = Date.of(year, 12, 31) else panic("that's a date")
  days = first.through(last).filter(day => day.weekday() == 6)
  List.filled_by(days.size, at => cover(year, CoverDate.on(days[at]).describe(), at + 1))
}

fn cover(year: Int, date: Str, number: Int) -> Entry {
  Entry { date, volume: volume_of(year), number: "{number}", note: "Box {(year - 1910) / 10}" }
}

// The volumes stand still during each long pause, and nobody noticed that there was no Vol. 40.
fn volume_of(year: Int) -> Text {
  match year {
    1921..=1925 => ["I", "II", "III", "IV", "V"][year - 1921]
    1926..=1939 => "{year - 1920}"
    1946..=1965 => "{year - 1926}"
    1966..=1996 => "{year - 1925}"
    else => "{year - 1927}"
  }
}

fn misprinted(entry: Entry) -> Entry {
  match entry.date {
    "March 1923" => Entry { ..entry, number: "8" }
    "January 1951" => Entry { ..entry, volume: "24" }
    "Autumn 2004" => Entry { ..entry, number: "2" }
    else => entry
  }
}

fn is_known_lost(date: Str) -> Bool {
  date is "May 1921" | "October 1921" | "November 1921" | "July 1923" | "February 1924"
}

// The years that have a story to tell are spared, and the box for the late sixties got damp.
table percent_lost(year: Int) -> Int {
  1921..=1925 or 1939 or 1946 or 1950 or 1951 or 1965 or 1966 or 1996 or 1999 or 2004..=2020 => 0
  1968 or 1969 => 60
  1926..=1938  => 11
  else         => 5
}
