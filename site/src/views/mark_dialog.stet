// The form that marks an issue or some months as never printed, or changes such a mark.
import widgets/dialog
import widgets/toasts
import ../collection
import ../rules/entries { Entry, Problem }
import ../rules/facts { Fact }
import ../rules/marks { Mark }
import ../rules/wording

type Errand { mark: Mark, is_new: Bool }

var errand: Errand? = none

pub view MarkButton(mark: Mark, ...button) {
  <button on.click={@errand = Errand { mark, is_new: true }} ...>{wording.kind_of(mark)}</button>
}

pub view EditMarkButton(mark: Mark) {
  <button
    class="small"
    aria-label="Edit the mark on {wording.subject_of(mark)}"
    on.click={@errand = Errand { mark, is_new: false }}
  >
    "Edit"
  </button>
}

pub view MarkDialog() {
  if @errand is some(errand) { <Form original={errand.mark} is_new={errand.is_new}/> }
}

view Form(original: Mark, is_new: Bool) {
  var draft = original.entry()
  live is_span = original.subject is :months(_)

  fn read() -> Mark fails Problem {
    entry = Entry { ..@draft.trimmed(), order: collection.date_order }
    if @is_span { Mark.of_months(entry) } else { Mark.of_issue(entry) }
  }

  fn problem() -> Problem? {
    _ = read() catch found { return found }
    none
  }

  fn save() {
    fact = Fact.mark(read() catch _ { return })
    if is_new { collection.add([fact]) } else { collection.correct(:mark(original), fact) }
    @errand = none
  }

  fn remove() {
    collection.remove(:mark(original))
    toasts.show("Removed the mark on {wording.subject_of(original)}.")
    @errand = none
  }

  <dialog.Dialog aria-labelledby="mark-title" on.close={@errand = none}>
    <form on.submit={save()}>
      <h2 id="mark-title">{wording.kind_of(original)}</h2>
      if @is_span {
        <p class="muted">"No ghost that's dated in these months will be wanted, now or later."</p>
        <label>"Months" <input value={edit @draft.date}/></label>
      } else {
        <p class="muted">"This issue won't be wanted, unless it's known to exist."</p>
        <label>"Expected in" <input value={edit @draft.date}/></label>
        <div class="columns" style.--column-width="8rem">
          <label>"Volume" <input value={edit @draft.volume}/></label>
          <label>"Issue number" <input value={edit @draft.number}/></label>
        </div>
      }
      <label>
        "Reason"
        // An input would drop the line breaks of a reason from a spreadsheet.
        if original.reason.has('\n') {
          <textarea value={edit @draft.note}></textarea>
        } else {
          <input autofocus placeholder="Optional" value={edit @draft.note}/>
        }
      </label>
      if problem() is some(found) { <p class="danger" role="status">{found.message}</p> }
      <footer>
        if not is_new {
          <button type="button" class="danger ghost" on.click={remove()}>"Remove this mark"</button>
        }
        <button type="button" on.click={@errand = none}>"Cancel"</button>
        <button class="primary" disabled={problem() is not none}>
          if is_new { "Mark it" } else { "Save" }
        </button>
      </footer>
    </form>
  </dialog.Dialog>
}
