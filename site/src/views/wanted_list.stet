// The issues to ask the neighbors for.
import fields
import extra/data_table
import ../browsing
import ../rules/gaps { Ghost }
import ./copy_dialog { FoundButton }

// A row is a position among the ghosts, which are in order of date.
pub data Row { position: Int }
pub Row is fields.Fields

pub view WantedList(ghosts: List<Ghost>) {
  live rows = List.filled_by(ghosts.size, position => Row { position })
  live columns = [
    data_table.column("issue", "Issue", has_data: false),
    data_table.column("due", "Expected", cell_class: "wrap", has_data: false),
    data_table.column("evidence", "Evidence", has_data: false),
    data_table.actions_column("Actions", width: 100),
  ]
  live table = data_table.table(@rows, row => "{row.position}", @columns, is_paged: false)

  <data_table.Table
    class="long-list"
    table={@table}
    label="Wanted issues"
    empty="Nothing is missing from this span."
  >
    view cell(row, field) {
      ghost = ghosts.get(row.position) else return
      match field {
        "issue" => <button class="link" on.click={browsing.go_to(:ghost(ghost.issue))}>
          {ghost.issue.number.describe()}
        </button>
        "due" => "{ghost.due()}"
        "actions" => <FoundButton ghost={ghost}/>
        else => <span class="muted">{ghost.evidence.summary}</span>
      }
    }
  </data_table.Table>
}
