// All that the volunteers have told the page: the copies, and the records beside them.
import ./entries { Entry, Problem }
import ./marks { Mark }

pub type Fact = held(Entry) | known(Entry) | mark(Mark)

// A download has each row's title in a column of its own.
pub table Kind | title: Str {
  held         | "Copy"
  known        | "Known to exist"
  issue        | "Never printed"
  months       | "Nothing was printed"
}

pub const kind_column: Text = "Kind of record"

pub fn Fact.kind(self) -> Kind {
  match self {
    :held(_) => :held
    :known(_) => :known
    :mark(mark) => if mark.subject is :months(_) { :months } else { :issue }
  }
}

pub fn Fact.entry(self) -> Entry {
  match self {
    :held(entry) | :known(entry) => entry
    :mark(mark) => mark.entry()
  }
}

pub fn Fact.read(kind: Kind, entry: Entry) -> Fact fails Problem {
  match kind {
    :issue => :mark(Mark.of_issue(entry))
    :months => :mark(Mark.of_months(entry))
    :held | :known => {
      _ = entry.issue()
      if kind == :known { :known(entry) } else { :held(entry) }
    }
  }
}

pub data Facts { copies: List<Entry> = [], known: List<Entry> = [], marks: List<Mark> = [] }

pub fn Facts.of(facts: [Fact]) -> Facts {
  var all = Facts {}
  for fact in facts { all.add(fact) }

  all
}

pub fn Facts.add(edit self, fact: Fact) {
  match fact {
    :held(entry) => @copies.push(entry)
    :known(entry) => @known.push(entry)
    :mark(mark) => @marks.push(mark)
  }
}

pub fn Facts.list(self) -> List<Fact> {
  @copies.map(it => Fact.held(it))
    + @known.map(it => Fact.known(it))
    + @marks.map(it => Fact.mark(it))
}

pub fn Facts.record_count(self) -> Int { @known.size + @marks.size }

// Such as "17 copies and 4 records".
pub fn Facts.describe(self) -> Text {
  copies = @copies.size.with_noun("copy", "copies")
  records = @record_count().with_noun("record", "records")
  if @record_count() == 0 { return copies }
  if @copies.is_empty() { records } else { "{copies} and {records}" }
}
