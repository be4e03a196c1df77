// All that the volunteers have told the page: the copies, and the records beside them.
import ./entries { Entry }
import ./marks { Mark }

pub type Fact = held(Entry) | known(Entry) | mark(Mark)

pub data Facts { copies: List<Entry> = [], known: List<Entry> = [], marks: List<Mark> = [] }

pub fn Facts.of(facts: [Fact]) -> Facts {
  var all = Facts {}
  for fact in facts { all.add(fact) }

  all
}

pub fn Facts.add(edit self, fact: Fact) {
  match fact {
    :held(entry) => @copies.push(entry)
    :known(entry) => @known.push(entry)
    :mark(mark) => @marks.push(mark)
  }
}

pub fn Facts.list(self) -> List<Fact> {
  @copies.map(it => Fact.held(it))
    + @known.map(it => Fact.known(it))
    + @marks.map(it => Fact.mark(it))
}

pub fn Facts.record_count(self) -> Int { @known.size + @marks.size }

// Such as "17 copies and 4 records".
pub fn Facts.describe(self) -> Text {
  copies = @copies.size.with_noun("copy", "copies")
  records = @record_count().with_noun("record", "records")
  if @record_count() == 0 { return copies }
  if @copies.is_empty() { records } else { "{copies} and {records}" }
}
