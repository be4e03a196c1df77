// The form for one copy that's being corrected or has just turned up, or for a known issue.
import widgets/dialog
import widgets/toasts
import ../browsing
import ../collection
import ../rules/entries { Entry }
import ../rules/facts { Fact }
import ../rules/read_date { depends_on_order }
import ../rules/span { Want }
import ../rules/wording

type Errand = correct(Entry) | correct_known(Entry) | record_find(Entry)

var errand: Errand? = none

pub view CorrectButton(entry: Entry, is_known: Bool = false) {
  <button
    class="small"
    aria-label={
      if is_known { "Edit the record of {entry.label()}" } else { "Edit {entry.label()}" }
    }
    on.click={@errand = if is_known { :correct_known(entry) } else { :correct(entry) }}
  >
    "Edit"
  </button>
}

pub view FoundButton(want: Want) {
  <button
    class="small"
    aria-label="Found it: {wording.numbers_of(want)}"
    on.click={@errand = :record_find(expected_cover(want))}
  >
    "Found it"
  </button>
}

// What's only a guess is left blank, so that it has to be read from the cover.
// A record's note says where another copy is, so it isn't ours.
fn expected_cover(want: Want) -> Entry {
  match want {
    :known(book) => Entry { ..book.cover, note: "" }
    :ghost(ghost) => Entry {
      date: if ghost.evidence == :date_unsure { "" } else { ghost.issue.date.describe() },
      volume: ghost.issue.number.volume.map(it => "{it}") else "",
      number: if ghost.evidence == :number_unsure { "" } else { "{ghost.issue.number.first}" },
    }
  }
}

pub view CopyDialog() {
  match @errand {
    some(:correct(entry)) => <Form original={entry} is_new={false}/>
    some(:correct_known(entry)) => <Form original={entry} is_new={false} is_known={true}/>
    some(:record_find(entry)) => <Form original={entry} is_new={true}/>
    none => {}
  }
}

view Form(original: Entry, is_new: Bool, is_known: Bool = false) {
  var draft = original
  live noun = if is_known { "record" } else { "copy" }
  live usual_order = if is_known { collection.known_date_order } else { collection.date_order }
  live entry = Entry {
    ..@draft.trimmed(),
    order: if depends_on_order(original.date) { original.order } else { @usual_order },
  }

  fn as_fact(cover: Entry) -> Fact {
    if is_known { :known(cover) } else { :held(cover) }
  }

  fn save() {
    fact = as_fact(@entry)
    if is_new { collection.add([fact]) } else { collection.correct(as_fact(original), fact) }
    browsing.show_copy(@entry)
    @errand = none
  }

  fn remove() {
    collection.remove(as_fact(original))
    toasts.show("Removed one {@noun} of {original.label()}.")
    @errand = none
  }

  <dialog.Dialog aria-labelledby="copy-title" on.close={@errand = none}>
    <form on.submit={save()}>
      <h2 id="copy-title">
        if is_new { "A lost issue turns up" } else { "Edit this {@noun}" }
      </h2>
      <p class="muted">"Enter what its cover says, even if the printer got it wrong."</p>
      <label>"Date" <input value={edit @draft.date}/></label>
      <div class="columns" style.--column-width="8rem">
        <label>"Volume" <input value={edit @draft.volume}/></label>
        <label>"Issue number" <input value={edit @draft.number}/></label>
      </div>
      <label>
        "Note"
        // An input would drop the line breaks of a note from a spreadsheet.
        if original.note.has('\n') {
          <textarea value={edit @draft.note}></textarea>
        } else {
          <input
            placeholder={
              if is_known {
                "Who has it, or how we know"
              } else {
                "Which box it's in, or who gave it"
              }
            }
            value={edit @draft.note}
          />
        }
      </label>
      if @entry.problem() is some(problem) {
        <p class="danger" role="status">{problem.message}</p>
      } else {
        <p role="status">"{@entry.label()} · {@entry.date_in_words()}"</p>
      }
      <footer>
        if not is_new {
          <button type="button" class="danger ghost" on.click={remove()}>
            "Remove this {@noun}"
          </button>
        }
        <button type="button" on.click={@errand = none}>"Cancel"</button>
        <button class="primary" disabled={@entry.problem() is not none}>
          if is_new { "Shelve it" } else { "Save" }
        </button>
      </footer>
    </form>
  </dialog.Dialog>
}
