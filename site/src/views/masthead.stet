// The paper's name, and the buttons that act on the whole collection.
import browser
import icons { Icon }
import widgets/dialog
import widgets/menus
import ../collection
import ../rules/facts { Facts }
import ../rules/spreadsheet { to_csv }

pub view Masthead(on.add) {
  <header class="masthead">
    <div class="names">
      <h1>"Newsletter Run Shelf"</h1>
      <input
        aria-label="The newsletter's name"
        placeholder="Name your newsletter"
        value={collection.title}
        on.input={collection.rename(value)}
      />
    </div>
    <div class="row">
      <button
        class="ghost icon"
        aria-label="Undo"
        data-tip="Undo the last change"
        disabled={not collection.can_undo}
        on.click={collection.step_back()}
      >
        <Icon name={icons.undo_2}/>
      </button>
      <button
        class="ghost icon"
        aria-label="Redo"
        data-tip="Redo the change"
        disabled={not collection.can_redo}
        on.click={collection.step_forward()}
      >
        <Icon name={icons.redo_2}/>
      </button>
      <MoreMenu/>
      <button class="primary" on.click={on.add()}>
        <Icon name={icons.clipboard_paste}/>"Paste copies"
      </button>
    </div>
    if collection.is_unreadable {
      <p class="alert warning" role="alert">
        "The shelf that was saved in this browser couldn't be read."
      </p>
    }
    if collection.is_example {
      <p class="muted">
        <span class="badge warning">"Example"</span>
        " This paper is made up, and changes to it aren't saved. Paste your own copies to see which issues are lost, and which were never printed."
      </p>
    }
  </header>
}

action empty_shelf() {
  skip if running

  if collection.is_example { return collection.start_own() }
  detail = "This removes {collection.all.describe()}. Undo works only until you leave the page."
  if await dialog.confirm(
    "Empty the shelf?",
    detail: detail,
    accept: "Empty it",
    is_destructive: true,
  ) {
    collection.clear()
  }
}

view MoreMenu() {
  <menus.Menu class="ghost icon" aria-label="More" disabled={collection.all == Facts {}}>
    view label() { <Icon name={icons.ellipsis}/> }
    <menus.MenuItem
      on.click={Files.download(File([to_csv(collection.all.list())], "newsletter-copies.csv"))}
    >
      "Download copies and records"
    </menus.MenuItem>
    <menus.MenuItem on.click={empty_shelf()}>"Empty the shelf"</menus.MenuItem>
  </menus.Menu>
}
