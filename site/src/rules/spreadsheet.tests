import ./entries { Entry }
import ./example
import ./facts { Kind }
import ./fixtures { entries_pasted }
import ./paste { read_lines }

fn read_back(entries: [Entry]) -> List<Entry> {
  entries_pasted(to_csv(entries.map(it => Fact.held(it))))
}

test "a download reads back as it was entered" {
  awkward: List<Entry> = [
    Entry { date: "March 14, 1923", volume: "-", number: "007", note: `=1+1, "torn"; damp` },
    Entry { date: "1923-04", volume: "", number: "7 & 8", note: "shelf\tbox" },
  ]
  expect read_back(awkward) == awkward
  expect read_back(example.surviving_copies()) == example.surviving_copies()
}

test "a date in figures keeps its meaning" {
  entry = Entry { date: "3/4/1923", volume: "1", number: "9", order: :month_first }
  expect read_back([entry])[0].date == "4 March 1923"
}

test "a date with a comma after its year reads back" {
  entry = Entry { date: "1984, 5", volume: "", number: "2" }
  expect read_back([entry]) == [entry]
}

test "a row's kind may be in any case or left to the paste box, and an unknown one is refused" {
  rows = "May 1950,1,5,,known TO exist\nMay 1950,1,5,,\nMay 1950,1,5,,Known to exsit"
  [given, blank, mistyped] = read_lines("{to_csv([])}{rows}")[..] else panic("there are three")
  expect given.fact(:held).kind() == :known and blank.fact(:known).kind() == :known
  expect mistyped.problem() == :kind
}

test "a download from before there were records goes by the paste box" {
  line = read_lines("\u{feff}Date,Volume,Issue,Note\r\nMay 1950,1,'7-8,Known to exist\r\n")[0]
  entry = Entry { date: "May 1950", volume: "1", number: "7-8", note: "Known to exist" }
  expect line.fact(:held) == :held(entry) and line.fact(:known) == :known(entry)
}

test "a number that goes on into the note refuses every kind of row that uses the number" {
  rows = Kind.all.map(kind => "May 1950,1,Nos. 7,8,{kind.title}")
  lines = read_lines("{to_csv([])}{rows.join("\n")}")
  expect lines.map(line => line.problem() == :number) == [true, true, true, false]
  expect lines[3].label() == "Vol. 1, Nos. 7, 8" and lines[3].fact(:held).entry().note == ""
}
