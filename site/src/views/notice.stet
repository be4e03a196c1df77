// The wanted list as a notice, to pin up in the village shop or paste into a message.
import icons { Icon }
import widgets/dialog
import widgets/toasts
import ../browsing
import ../collection
import ../rules/notice_lines { lines_for }
import ../rules/span { Want }

const plea = "Is one in your attic? We'd be glad to borrow it."

// No test can see the browser's print dialog, so one puts its own printer here.
pub port Printer {
  print()
}

pub data BrowserPrinter {}

pub BrowserPrinter is Printer {
  fn print(self) { Window.print() }
}

fn appeal(wants: [Want]) -> Text {
  count = wants.sum(want => want.count())
  name = if collection.title.is_blank() { "our newsletter" } else { collection.title }
  "We're missing {count.with_noun("issue", "issues")} of {name} from {browsing.selected.describe()}."
}

pub view Notice(wants: List<Want>, on.close) {
  live lines = lines_for(wants, collection.shelf.items)

  action copy_text() {
    skip if running

    list = @lines.map(line => "- {line.numbers()}: {line.date()}").join("\n")
    if await Clipboard.write("{appeal(wants)} {plea}\n\n{list}\n\n{collection.contact}".trim()) {
      toasts.show("Copied.", kind: :success)
    } else {
      toasts.show("This browser wouldn't copy it.", kind: :error)
    }
  }

  <dialog.Dialog class="notice" aria-label="A notice for the neighbors" on.close={on.close()}>
    <div class="tools">
      <input
        aria-label="Whom to contact"
        placeholder="Whom should they contact?"
        value={collection.contact}
        on.input={collection.set_contact(value)}
      />
      <button on.click={copy_text()}><Icon name={icons.clipboard}/>"Copy as text"</button>
      <button class="primary" on.click={Printer.print()}>
        <Icon name={icons.printer}/>"Print"
      </button>
      <button class="ghost icon" aria-label="Close" on.click={on.close()}>
        <Icon name={icons.x}/>
      </button>
    </div>
    <article class="poster">
      <h2>"Wanted"</h2>
      <p>{appeal(wants)}</p>
      <p><i>{plea}</i></p>
      <p><b>{collection.contact}</b></p>
      <ul>
        for at, line in @lines key at {
          <li><b>"{line.numbers()} "</b><span>{line.date()}</span></li>
        }
      </ul>
    </article>
  </dialog.Dialog>
}
