// Every record, whatever the span: the marks, and then the issues that are known to exist.
import fields
import extra/data_table
import ../collection
import ../rules/entries { Entry }
import ../rules/census { Fate }
import ../rules/marks { Mark }
import ../rules/wording
import ./copy_dialog { CorrectButton }
import ./mark_dialog { EditMarkButton }

// `position` is among the records of its kind.
pub data Row {
  is_mark: Bool,
  position: Int,
  kind: Text,
  subject: Text,
  note: Text,
  status: Text,
  why: Text,
}

pub Row is fields.Fields

fn mark_row(position: Int, mark: Mark) -> Row {
  why = mark.contradiction(collection.census).map(wording.contradiction)
  Row {
    is_mark: true,
    position,
    kind: wording.kind_of(mark),
    subject: wording.subject_of(mark),
    note: mark.reason,
    status: if why is none { "Stands" } else { "Contradicted" },
    why: why else "",
  }
}

fn known_row(position: Int, entry: Entry, fate: Fate) -> Row {
  (status, why) = wording.fate_of(fate)
  subject = "{entry.label()} · {entry.date}"
  Row {
    is_mark: false,
    position,
    kind: wording.known_to_exist,
    subject,
    note: entry.note,
    status,
    why,
  }
}

pub view RecordList() {
  live rows = List.filled_by(collection.marks.size, at => mark_row(at, collection.marks[at]))
    + List.filled_by(
      collection.known.size,
      at => known_row(at, collection.known[at], collection.census.fates[at]),
    )

  // The subjects are texts as entered, which would sort alphabetically.
  live columns = [
    data_table.column("subject", "Record", sortable: false, cell_class: "wrap", also_shows: [
      "kind",
    ]),
    data_table.column("note", "Note or reason", cell_class: "wrap"),
    data_table.column("status", "Status", cell_class: "wrap", also_shows: ["why"]),
    data_table.actions_column("Actions", width: 100),
  ]
  live table =
    data_table.table(@rows, row => "{row.kind} {row.position}", @columns, is_paged: false)

  <data_table.Search table={@table}/>
  <data_table.Table
    class="long-list records"
    table={@table}
    label="Records"
    empty="No issue is recorded as known to exist, or as never printed."
  >
    view cell(row, field) {
      match field {
        "subject" => <div>"{row.subject} "<small class="muted">{row.kind}</small></div>
        "status" => <div>"{row.status} "<small class="muted">{row.why}</small></div>
        "actions" => <EditButton row={row}/>
        else => "{row.note}"
      }
    }
  </data_table.Table>
}

view EditButton(row: Row) {
  if row.is_mark {
    mark = collection.marks.get(row.position) else return
    <EditMarkButton mark={mark}/>
  } else {
    entry = collection.known.get(row.position) else return
    <CorrectButton entry={entry} is_known={true}/>
  }
}
