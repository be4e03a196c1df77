// The issues to ask the neighbors for.
import fields
import icons { Icon }
import extra/data_table
import ../browsing
import ../rules/span { Want }
import ../rules/wording
import ./copy_dialog { FoundButton }
import ./notice { Notice }

// A row is a position among the wants, which are in order of date.
pub data Row { position: Int }
pub Row is fields.Fields

pub view WantedList(wants: List<Want>) {
  var shows_notice = false
  live rows = List.filled_by(wants.size, position => Row { position })
  live columns = [
    data_table.column("issue", "Issue", has_data: false),
    data_table.column("due", "Expected", cell_class: "wrap", has_data: false),
    data_table.column("evidence", "Evidence", has_data: false),
    data_table.actions_column("Actions", width: 100),
  ]
  live table = data_table.table(@rows, row => "{row.position}", @columns, is_paged: false)

  <div class="row">
    <span class="muted">"Issues that seem to have been printed, and aren't in the boxes"</span>
    <button class="end" disabled={wants.is_empty()} on.click={@shows_notice = true}>
      <Icon name={icons.megaphone}/>
      "Ask the neighbors"
    </button>
  </div>
  if @shows_notice {
    <Notice wants={wants} on.close={@shows_notice = false}/>
  }
  <data_table.Table
    class="long-list"
    table={@table}
    label="Wanted issues"
    empty="Nothing is missing from this span."
  >
    view cell(row, field) {
      want = wants.get(row.position) else return
      match field {
        "issue" => <button class="link" on.click={browsing.go_to(:ghost(want.issue()))}>
          {wording.numbers_of(want)}
        </button>
        "due" => "{wording.due(want)}"
        "actions" => <FoundButton want={want}/>
        else => <span class="muted">{wording.evidence_for(want)}</span>
      }
    }
  </data_table.Table>
}
