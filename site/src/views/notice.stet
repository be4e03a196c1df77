// The wanted list as a notice, to pin up in the village shop or paste into a message.
import icons { Icon }
import widgets/dialog
import widgets/toasts
import ../browsing
import ../collection
import ../rules/span { Want }
import ../rules/wording

const plea = "Is one in your attic? We'd be glad to borrow it."

// No test can see the browser's print dialog, so one puts its own printer here.
pub port Printer {
  print()
}

pub data BrowserPrinter {}

pub BrowserPrinter is Printer {
  fn print(self) { Window.print() }
}

fn appeal(wants: [Want]) -> Text {
  count = wants.sum(want => want.count())
  name = if collection.title.is_blank() { "our newsletter" } else { collection.title }
  "We're missing {count.with_noun("issue", "issues")} of {name} from {browsing.selected.describe()}."
}

fn number_of(want: Want) -> Text {
  number = wording.numbers_of(want)
  is_guess = want is :ghost(ghost) and ghost.evidence == :number_unsure
  if is_guess { "{number} (or thereabouts)" } else { number }
}

pub view Notice(wants: List<Want>, on.close) {
  action copy_text() {
    skip if running

    lines = wants.map(want => "- {number_of(want)}: {wording.due(want)}").join("\n")
    if await Clipboard.write("{appeal(wants)} {plea}\n\n{lines}\n\n{collection.contact}".trim()) {
      toasts.show("Copied.", kind: :success)
    } else {
      toasts.show("This browser wouldn't copy it.", kind: :error)
    }
  }

  <dialog.Dialog class="notice" aria-label="A notice for the neighbors" on.close={on.close()}>
    <div class="tools">
      <input
        aria-label="Whom to contact"
        placeholder="Whom should they contact?"
        value={collection.contact}
        on.input={collection.set_contact(value)}
      />
      <button on.click={copy_text()}><Icon name={icons.clipboard}/>"Copy as text"</button>
      <button class="primary" on.click={Printer.print()}>
        <Icon name={icons.printer}/>"Print"
      </button>
      <button class="ghost icon" aria-label="Close" on.click={on.close()}>
        <Icon name={icons.x}/>
      </button>
    </div>
    <article class="poster">
      <h2>"Wanted"</h2>
      <p>{appeal(wants)}</p>
      <p><i>{plea}</i></p>
      <p><b>{collection.contact}</b></p>
      <ul>
        for at, want in wants key at {
          <li><b>"{number_of(want)} "</b><span>{wording.due(want)}</span></li>
        }
      </ul>
    </article>
  </dialog.Dialog>
}
