// The copies that the page is showing, and all that follows from them.
import json { Json }
import storage
import extra/undo
import ./rules/census { Census }
import ./rules/entries { Entry, latest_order }
import ./rules/example
import ./rules/layout { lay_out }

pub data Catalog { title: Text = "", contact: Text = "", entries: List<Entry> = [] }
Catalog is Json

var history = undo.History<List<Entry>>.new(max_steps: 50)

// Undo would erase another tab's work, so it's forgotten when that tab saves.
live saved = storage.slot("catalog", Catalog {}, area: :unsent, on.outside_change: @history.clear())

// The example shows until something has been saved. It can be changed too, but only until a reload.
var sample = Catalog { title: example.title, entries: example.surviving_copies() }

pub live is_example = @saved.found is none
pub live is_unreadable = @saved.is_unreadable
pub live title = if @is_example { @sample.title } else { @saved.value.title }
pub live contact = if @is_example { @sample.contact } else { @saved.value.contact }
pub live copies = if @is_example { @sample.entries } else { @saved.value.entries }

pub live date_order = latest_order(@copies)
pub live census = Census(@copies, [])
pub live holdings = @census.holdings
pub live shelf = lay_out(@census)
pub live years = @shelf.years()

// Puts the example away, so that real copies are never mixed with it. A name or a contact that was
// typed over it is the society's own.
pub fn start_own() {
  if not @is_example { return }
  @history.clear()
  name = if @sample.title == example.title { "" } else { @sample.title }
  @saved.set(Catalog { title: name, contact: @sample.contact })
}

pub fn rename(name: Str) {
  if @is_example { @sample.title = name } else { @saved.change(it => it.title = name) }
}

pub fn set_contact(line: Str) {
  if @is_example { @sample.contact = line } else { @saved.change(it => it.contact = line) }
}

pub fn add(added: [Entry]) { change_to(@copies + copy added) }

// A copy is found by what it says and not by its position, which another tab may have changed. If
// that tab has removed it, the correction puts it back.
pub fn correct(original: Entry, corrected: Entry) {
  var changed = copy @copies
  if changed.find(original) is some(at) { changed[at] = corrected } else { changed.push(corrected) }
  change_to(changed)
}

pub fn remove(entry: Entry) {
  at = @copies.find(entry) else return
  change_to(@copies[..at] + @copies[at + 1..])
}

pub fn clear() { change_to([]) }

fn change_to(changed: List<Entry>) {
  if changed == @copies { return }
  @history.record(@copies)
  store(changed)
}

fn store(changed: List<Entry>) {
  if @is_example { @sample.entries = changed } else { @saved.change(it => it.entries = changed) }
}

pub live can_undo = @history.can_undo()
pub live can_redo = @history.can_redo()

pub fn step_back() {
  var earlier = copy @copies
  if @history.undo(edit earlier) { store(earlier) }
}

pub fn step_forward() {
  var later = copy @copies
  if @history.redo(edit later) { store(later) }
}
