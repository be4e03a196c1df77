import ./fixtures { Choice, chosen, entries_pasted, split }

test "cells are separated by tabs, semicolons or commas" {
  expect split("March 1923\tI\t03\tBox 2, damp") == ["March 1923|I|03|Box 2, damp"]
  expect split("March 14, 1923; 1; 3") == ["March 14, 1923|1|3|"]
  expect split("March 14, 1923, 1, 3, torn; damp") == ["March 14, 1923|1|3|torn; damp"]
  expect split(`"March 14, 1923",1,7-8`) == ["March 14, 1923|1|7-8|"]
  expect split(`May 1923, 1, 5, a 2" tear`) == [`May 1923|1|5|a 2" tear`]
}

test "a line can be typed as it appears on the cover" {
  expect split("14 March 1923 Vol. 1 No. 9") == ["14 March 1923|Vol. 1|No. 9|"]
  expect split("March 14, 1923 Vol. 1, No. 9") == ["March 14, 1923|Vol. 1|No. 9|"]
  expect split("July 1923, Vol V Nos. 7 & 8 top shelf") == ["July 1923|Vol V|Nos. 7 & 8|top shelf"]
  expect split("Dec 1950 - Jan 1951 V 3-4") == ["Dec 1950 - Jan 1951|V|3-4|"]
  expect split("May 1950 Vol. 1, No. 5, Box 4") == ["May 1950|Vol. 1|No. 5|Box 4"]
  expect split("1923-03 1 3") == ["1923-03|1|3|"]
}

test "a double's second number isn't taken for a note, however it's spaced" {
  double = each("7 + 8", "7 AND 8", "7 -8", "7- 8", "7 &8")
  expect split("May 1950 3 {double} top shelf") == ["May 1950|3|{double}|top shelf"]
  expect split("May 1950 3 7 + insert\nMay 1950 3 7 + 1 spare")
    == ["May 1950|3|7|+ insert", "May 1950|3|7|+ 1 spare"]
}

test "a double that's typed with a comma, a long dash or \"to\" isn't shelved as its first number" {
  expect split("May 1950 3 7 — 8\nMay 1950 Vol. 3 Nos. 7 to 9")
    == ["May 1950|3|7 — 8|", "May 1950|Vol. 3|Nos. 7 to 9|"]
  expect read_lines("May 1950, Vol. 3, Nos. 7, 8")[0].problem() == :number
}

test "a line whose number may go on is refused for its date or its volume first" {
  lines = read_lines("Mya 1950, 3, Nos. 7, 8\nMay 1950,three,1,021\nMay 1950,3,1,021")
  expect lines.map(line => line.problem()?.name else "") == ["date", "volume", "number"]
}

test "whatever joins the numbers after \"Nos.\", they're all shelved or the line is refused" {
  for mark in ["-", "–", "—", "/", "&", "+", "and", "to", "thru", "through", ",", ";", "~", ""] {
    for joint in ["{mark} ", " {mark}", " {mark} "] {
      for separator in [", ", "; ", "\t", " "] {
        for (rest, last) in [("8", 8), ("8{separator}Box 4", 8), ("8 and 9", 9)] {
          line = ["May 1950", "Vol. 3", "Nos. 7{joint}{rest}"].join(separator)
          issue = (read_lines(line)[0].fact(:held) catch _ { continue }).entry().issue()
          expect (issue.number.first, issue.number.last) == (7, last)
        }
      }
    }
  }
}

test "V. is five, unless a volume and a labeled issue number follow it" {
  expect split("May 1950 V. 3 No. 7\nMay 1950 V. 3 #7")
    == ["May 1950|V. 3|No. 7|", "May 1950|V. 3|#7|"]
  expect split("May 1950 V. 3 no cover\nMay 1950 V. 3 7\nMay 1950 V. No. 7")
    == ["May 1950|V.|3|no cover", "May 1950|V.|3|7", "May 1950|V.|No. 7|"]
}

test "a dash after the date isn't a blank volume if a volume follows it" {
  expect split("May 1950 - 1 - 5\nWinter 1961 - 62 5 4")
    == ["May 1950|1|5|", "Winter 1961 - 62|5|4|"]
  expect split("May 1950 - 41 Box 4") == ["May 1950|-|41|Box 4"]
}

test "the volume can be left out" {
  expect split("May 1950, 41\nJune 1950\t\t42\nJuly 1950 #43")
    == ["May 1950||41|", "June 1950||42|", "July 1950||#43|"]
}

test "headings and blank lines are skipped, and no other line is" {
  lines =
    read_lines("\u{feff}Date,Volume,Issue\r\n\r\n,,\r\nMay 1950,1,5\r\nundated, 1, 6\r\nnonsense")
  expect lines.map(line => line.number) == [4, 5, 6]
  expect lines.map(line => line.problem() is none) == [true, false, false]
}

test "a file from an old Mac has a line for each copy, though its lines end with a bare return" {
  expect split("May 1950,1,5,Box 4\rJune 1950,1,6,Box 4\r")
    == ["May 1950|1|5|Box 4", "June 1950|1|6|Box 4"]
}

test "a copy with no date isn't taken for a heading" {
  expect split("undated, XII, IV\nNo date, Vol. IV, Christmas special\ndate torn off").size == 3
}

test "one date that only works month first decides the order" {
  expect likely_order("3/7/1923, 1, 9\n3/14/1923, 1, 10") == :month_first
  expect likely_order("3/7/1923, 1, 9") == :day_first
}

test "a line is left out just if its date and its numbers are both the names of columns" {
  dates = ["Date", "DATE", "Cover date", "Issue date", "Date of issue"]
  numbers = ["Volume|Issue", "Vol.|No.|Note", "Volume no.|Issue number|Box|Condition", "Issue"]
  for date in dates[..] + ["undated", "No date", "Date unknown", "Update", "?", ""] {
    for rest in numbers[..] + ["XII|IV", "Vol. I|No. II", "12|4", "|IV", "||torn", "Special"] {
      for separator in [",", ", ", "\t", ";"] {
        lines = read_lines("{date}|{rest}".replace("|", separator))
        expect lines.is_empty() == (dates.has(date) and numbers.has(rest))
      }
    }
  }

  expect read_lines("Date Volume Issue Note").is_empty()
}

test "a year stays alone, whatever else is on its line" {
  lines = read_lines("1984\n1984, 5\n1984,,2\n1984 - 5 - 2\n1984, 5, 2; 3\n1984\t5\t2, 3\n1984 V 2")
  expect lines.map(line => line.problem()) == List.filled(7, some(entries.Problem.only_year))
}

test "what's left over in the date's column isn't taken for the numbers" {
  expect read_lines("Spring 1984 - 85\t5\t2")[0].problem() == :date
}

type Piece = Int where 0 <= it < 14

test "no jumble of separators and words makes the reader panic" (picks: List<Piece>) {
  pieces = ["May ", "1950", " ", ",", ";", "\t", "\"", "-", " & ", "Vol.", " No. ", "7", "\n", "é"]
  for line in read_lines(picks.map(pick => Text(pieces[pick])).join("")) { _ = line.problem() }
}

type Small = Int where 1 <= it <= 32

test "the date takes nothing from the other columns, and is refused if it's only a year" (
  volume: Small,
  number: Small,
  forms: (Choice, Choice, Choice),
) {
  years = ["1984", "1984.", `"1984"`, " 1984 "]
  dates = [
    "May 1984", "1984 May", "1984, May", "1984 - May", "May, 1984", "1984-05", "5/1984",
    "1984, Spring", "May 14, 1984", "14 May 1984", "1984-05-14",
  ]
  entered = (
    chosen(["{volume}", "{volume}", "Vol. {volume}", "XII"], forms.0),
    chosen(["{number}", "{number}-{number + 1}", "No. {number}"], forms.1),
  )
  for separator in [", ", ",", "\t", "; ", " "] {
    note = chosen(["", "{separator}4", "{separator}Box 4", "{separator}May be torn"], forms.2)
    rest = "{separator}{entered.0}{separator}{entered.1}{note}"
    for year in years { expect read_lines("{year}{rest}")[0].problem() == :only_year }

    for date in dates {
      entry = entries_pasted("{date}{rest}")[0]
      expect (entry.date, (entry.volume, entry.number)) == (Text(date), entered)

      // Words alone don't put the volume in a column of its own.
      if separator == " " { continue }
      for tail in [" - 85", " II", " 40", " (reprint)"] {
        spoiled = read_lines("{date}{tail}{rest}")[0]
        expect spoiled.entry.volume == entered.0 or spoiled.problem() is not none
      }
    }
  }
}

test "a typed line keeps its volume and its number, with or without dashes between its parts" (
  volume: Small,
  number: Small,
) {
  dates = [
    "May 1984",
    "14 May 1984",
    "1984-05",
    "Winter 1984",
    "Winter 1984 - 85",
    "Winter 1984 / 1985",
    "Dec 1984 - Jan 1985",
  ]
  for date in dates {
    for (first_gap, second_gap) in [(" ", " "), (" - ", " "), (" - ", " - "), (" – ", " – ")] {
      for (volume_word, issue_word) in [("", ""), ("Vol. ", "No. ")] {
        for ending in ["", "-{number + 1}", " - {number + 1}"] {
          numbers = ("{volume_word}{volume}", "{issue_word}{number}{ending}")
          entry = entries_pasted("{date}{first_gap}{numbers.0}{second_gap}{numbers.1}")[0]
          expect (entry.date, (entry.volume, entry.number)) == (Text(date), numbers)
        }
      }
    }
  }
}

test "rows with no heading may begin with a blank column" {
  expect entries_pasted(",Jan 1950,7,1")[0].label() == "Vol. 7, No. 1"
}

test "an issue number with a thousands comma is one number" {
  expect split("7 January 1950 Vol. 20 No. 1,021") == ["7 January 1950|Vol. 20|No. 1,021|"]
  expect split("7 Jan 1950, 20, 1,001") == ["7 Jan 1950|20|1,001|"]
  expect split("14 March 1950, 1,024") == ["14 March 1950||1,024|"]
  expect entries_pasted("14 March 1950, 1,024")[0].issue().number.first == 1024
}

test "a comma parts two cells if the others have no space after them either" {
  expect split("Mar 1950,1,103\n1950-03-14,123") == ["Mar 1950|1|103|", "1950-03-14||123|"]
}

test "a comma that could be either is refused, unless a heading or quotation marks settle it" {
  refused = each(
    "7 Jan 1950,20,1,021",
    "Date,Issue\n7 Jan 1950,1,021",
    "Mar 1950, 1,103, 4",
    "7 Jan 1950, 20, Nos. 1,021, 1,022",
  )
  expect read_lines(refused)[0].problem() is not none
  expect split("7 Jan 1950,20,\"1,021\"\nMay 1950, 1, 5, 120\nMay 1950,1,5,\"120\"")
    == ["7 Jan 1950|20|1,021|", "May 1950|1|5|120", "May 1950|1|5|120"]
  expect split("Date,Volume,Issue,Pages\nMay 1950,1,5,120") == ["May 1950|1|5|120"]
}
