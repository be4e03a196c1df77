// Every copy in the selected span, as it was entered.
import fields
import extra/data_table
import ../rules/entries { Entry }
import ../rules/listings { Listing }
import ./copy_dialog { CorrectButton }

pub data Row { position: Size, entry: Entry }
pub Row is fields.Fields

pub view CopyList(holdings: List<Listing>) {
  live rows = holdings
    .sorted_by(it => (it.issue.date.first, it.issue.number.first))
    .map(it => Row { position: it.position, entry: it.entry })

  // These are texts as entered, which would sort alphabetically, so the rows stay in order of date.
  live columns = [
    data_table.column("entry.date", "Date", sortable: false),
    data_table.column("entry.volume", "Volume", sortable: false),
    data_table.column("entry.number", "Issue", sortable: false),
    data_table.column("entry.note", "Note", cell_class: "wrap"),
    data_table.actions_column("Actions", width: 100),
  ]
  live table = data_table.table(@rows, row => "{row.position}", @columns, is_paged: false)

  <data_table.Search table={@table}/>
  <data_table.Table
    class="long-list"
    table={@table}
    label="Copies"
    empty="There are no copies in this span."
  >
    view cell(row, field) {
      if field == "actions" {
        <CorrectButton entry={row.entry}/>
      } else {
        "{@table.cell_text(row, field)}"
      }
    }
  </data_table.Table>
}
