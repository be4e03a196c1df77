// Takes a list of copies or known issues, and shows how each line will be read before it's added.
import router
import uploads
import widgets/dialog
import widgets/toasts
import ../browsing
import ../collection
import ../rules/facts { Facts, Kind }
import ../rules/paste { PastedLine, likely_order, read_lines, text_of }
import ../rules/read_date { DateOrder, depends_on_order }

const sample_lines =
  "14 March 1928, 8, 11\nMay 1951, XXV, 5, Box 4\nJul-Aug 1956, 30, 7-8\nSpring 1984 Vol. 59 No. 1"

const most_previewed = 60

// These outlive the dialog, so that a stray click outside it doesn't lose an evening's typing.
var draft = ""
var chosen_order: DateOrder? = none
var kind = Kind.held

task guard_draft {
  run while not @draft.is_blank()

  await router.ask_before_leaving("Some lines aren't shelved yet. Leave anyway?")
}

action open_file(file: File) {
  queue if running

  if await Files.read_text(file) is some(text) {
    @draft = if @draft.is_blank() { text } else { "{@draft}\n{text}" }
  } else {
    toasts.show(
      "That file isn't plain text. Save it as CSV UTF-8, or paste its rows.",
      kind: :error,
    )
  }
}

pub view PasteDialog(on.close) {
  live usual_order = if @kind == :known {
    collection.known_date_order
  } else {
    collection.date_order
  }

  live order = @chosen_order else likely_order(@draft, usual: @usual_order)
  live lines = read_lines(@draft, order: @order)
  live readable = @lines.filter(line => line.problem() is none)
  live unreadable = @lines.filter(line => line.problem() is not none)
  live found = @readable.map(line => line.fact(@kind) catch _ { panic("it's readable") })
  live count = if @found.is_empty() and @kind == :known {
    "0 records"
  } else {
    Facts.of(@found).describe()
  }

  // Lines that are left in the box keep their kind.
  fn close() {
    if @draft.is_blank() { @kind = :held }
    on.close()
  }

  fn add() {
    (added, left_over) = (copy @found, text_of(@unreadable))
    entries = @readable.map(line => line.entry)
    toasts.show("Shelved {@count}.", kind: :success)
    collection.start_own()
    collection.add(added)
    browsing.show_new_copies(entries)
    @draft = left_over
    if left_over.is_empty() { close() } else { Window.focus("pasted") }
  }

  <dialog.Dialog class="paste" aria-labelledby="paste-title" on.close={close()}>
    <form on.submit={add()}>
      <h2 id="paste-title">"What's in the box?"</h2>
      <div class="segmented" role="group" aria-label="What the lines are">
        <button type="button" aria-pressed={@kind == :held} on.click={@kind = :held}>
          "Copies that we own"
        </button>
        <button type="button" aria-pressed={@kind == :known} on.click={@kind = :known}>
          "Issues known to exist"
        </button>
      </div>
      <label>
        "One {if @kind == :known { "issue" } else { "copy" }} to a line: date, volume, issue number, and any note"
        <textarea
          id="pasted"
          aria-label="One copy to a line"
          autofocus
          spellcheck="false"
          placeholder={sample_lines}
          value={edit @draft}
        ></textarea>
        <small>
          "Type them in any order, or paste rows from a spreadsheet, with its heading if its columns differ. Leave out the volume if there's none."
        </small>
      </label>
      if @lines.any(line => depends_on_order(line.entry.date)) {
        <label>
          "3/4/1923 means"
          <select value={@order} on.change={@chosen_order = value}>
            <option value="day_first">"3 April"</option>
            <option value="month_first">"March 4"</option>
          </select>
        </label>
      }
      if not @lines.is_empty() { <Preview lines={@unreadable + @readable}/> }
      if not @unreadable.is_empty() {
        <p class="danger" role="status">
          "{@unreadable.size.with_noun("line", "lines")} can't be read, and will stay here for you to correct."
        </p>
      }
      <footer>
        <uploads.FileButton
          class="ghost open"
          accept=".csv,.tsv,.txt"
          on.files={for file in value { open_file(file) }}
        >
          "Open a file"
        </uploads.FileButton>
        <button type="button" on.click={close()}>"Close"</button>
        <button class="primary" disabled={@readable.is_empty()}>"Shelve {@count}"</button>
      </footer>
    </form>
  </dialog.Dialog>
}

view Preview(lines: List<PastedLine>) {
  <ul class="preview" aria-label="How the lines are read" tabindex="0">
    for line in lines[..min(lines.size, most_previewed)] {
      <li>
        <span class="muted">"Line {line.number} "</span>
        if line.problem() is some(problem) {
          <span>"{line.text} "</span>
          <span class="danger">{problem.message}</span>
        } else {
          <span>"{line.entry.date_in_words()} "</span>
          <span>
            if not line.entry.number.is_empty() { {line.label()} }
            if not line.kind.is_empty() { <span class="muted">" {line.kind}"</span> }
          </span>
        }
      </li>
    }
    if lines.size > most_previewed {
      <li class="muted more">"and {(lines.size - most_previewed).with_commas()} more"</li>
    }
  </ul>
}
