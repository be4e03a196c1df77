// The copies and records that the page is showing, and all that follows from them.
import json { Json }
import storage
import extra/undo
import ./rules/census { Census }
import ./rules/entries { Entry, latest_order }
import ./rules/example
import ./rules/facts { Fact, Facts }
import ./rules/layout { lay_out }
import ./rules/marks { Mark }

pub data Catalog {
  title: Text = "",
  contact: Text = "",
  entries: List<Entry> = [],
  known: List<Entry> = [],
  marks: List<Mark> = [],
}

Catalog is Json

var history = undo.History<Facts>.new(max_steps: 50)

// Undo would erase another tab's work, so it's forgotten when that tab saves.
live saved = storage.slot("catalog", Catalog {}, area: :unsent, on.outside_change: @history.clear())

// The example shows until something has been saved. It can be changed too, but only until a reload.
var sample = Catalog { title: example.title, entries: example.surviving_copies() }

pub live is_example = @saved.found is none
pub live is_unreadable = @saved.is_unreadable
pub live title = if @is_example { @sample.title } else { @saved.value.title }
pub live contact = if @is_example { @sample.contact } else { @saved.value.contact }
pub live copies = if @is_example { @sample.entries } else { @saved.value.entries }
pub live known = if @is_example { @sample.known } else { @saved.value.known }
pub live marks = if @is_example { @sample.marks } else { @saved.value.marks }
pub live all = Facts { copies: @copies, known: @known, marks: @marks }

// A library's list may write its dates the other way round, so each kind goes by its own first.
pub live date_order = latest_order(@known + @copies)
pub live known_date_order = latest_order(@copies + @known)

pub live census = Census(@copies, @known)
pub live holdings = @census.holdings
pub live shelf = lay_out(@census, marks: @marks)
pub live years = @shelf.years()

// Puts the example away, so that real copies are never mixed with it. A name or a contact that was
// typed over it is the society's own.
pub fn start_own() {
  if not @is_example { return }
  @history.clear()
  name = if @sample.title == example.title { "" } else { @sample.title }
  @saved.set(Catalog { title: name, contact: @sample.contact })
}

pub fn rename(name: Str) {
  if @is_example { @sample.title = name } else { @saved.change(it => it.title = name) }
}

pub fn set_contact(line: Str) {
  if @is_example { @sample.contact = line } else { @saved.change(it => it.contact = line) }
}

pub fn add(added: [Fact]) { change_to(@all.list() + copy added) }

// A fact is found by what it says and not by its position, which another tab may have changed. If
// that tab has removed it, the correction puts it back.
pub fn correct(original: Fact, corrected: Fact) {
  var changed = @all.list()
  if changed.find(original) is some(at) { changed[at] = corrected } else { changed.push(corrected) }
  change_to(changed)
}

pub fn remove(fact: Fact) {
  listed = @all.list()
  at = listed.find(fact) else return
  change_to(listed[..at] + listed[at + 1..])
}

pub fn clear() { change_to([]) }

fn change_to(listed: List<Fact>) {
  changed = Facts.of(listed)
  if changed == @all { return }
  @history.record(@all)
  store(changed)
}

fn store(changed: Facts) {
  if @is_example { @sample.hold(changed) } else { @saved.change(it => it.hold(changed)) }
}

fn Catalog.hold(edit self, changed: Facts) {
  @entries = changed.copies
  @known = changed.known
  @marks = changed.marks
}

pub live can_undo = @history.can_undo()
pub live can_redo = @history.can_redo()

pub fn step_back() {
  var earlier = copy @all
  if @history.undo(edit earlier) { store(earlier) }
}

pub fn step_forward() {
  var later = copy @all
  if @history.redo(edit later) { store(later) }
}
