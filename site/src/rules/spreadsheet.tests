import ./example
import ./paste { read_lines }

fn read_back(entries: [Entry]) -> List<Entry> {
  read_lines(to_csv(entries)).map(line => line.entry)
}

test "a download reads back as it was entered" {
  awkward: List<Entry> = [
    Entry { date: "March 14, 1923", volume: "-", number: "007", note: `=1+1, "torn"; damp` },
    Entry { date: "1923-04", volume: "", number: "7 & 8", note: "shelf\tbox" },
  ]
  expect read_back(awkward) == awkward
  expect read_back(example.surviving_copies()) == example.surviving_copies()
}

test "a date in figures keeps its meaning" {
  entry = Entry { date: "3/4/1923", volume: "1", number: "9", order: :month_first }
  expect read_back([entry])[0].date == "4 March 1923"
}

test "a date with a comma after its year reads back" {
  entry = Entry { date: "1984, 5", volume: "", number: "2" }
  expect read_back([entry]) == [entry]
}
