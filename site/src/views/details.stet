// The card under the shelf, which explains what's been pulled out, or else has the shelf's key.
import icons { Icon }
import ../browsing
import ../collection
import ../rules/books { Book }
import ../rules/layout { Thing }
import ../rules/marks { Mark }
import ../rules/wording
import ./copy_dialog { CorrectButton, FoundButton }
import ./mark_dialog { EditMarkButton, MarkButton }

pub view Details() {
  <section class="details" aria-label="Details" aria-live="polite" tabindex="-1">
    if browsing.picked is some(place) and collection.shelf.items.get(place) is some(item) {
      <Card thing={item.thing}/>
    } else {
      <Key/>
    }
  </section>
}

view Key() {
  <ul class="key">
    <li>
      <i class="swatch held"></i>
      <div>"On the shelf"<small>"Pick any spine to see its copies."</small></div>
    </li>
    <li>
      <i class="swatch lost"></i>
      <div>"Missing"<small>"The dates and the numbers both skip."</small></div>
    </li>
    <li>
      <i class="swatch known"></i>
      <div>{wording.known_to_exist}<small>"On record, but not in the boxes."</small></div>
    </li>
    <li>
      <i class="swatch unprinted"></i>
      <div>{wording.never_printed}<small>"Marked by us, so it isn't wanted."</small></div>
    </li>
    <li>
      <i class="swatch paused"></i>
      <div>"Pause"<small>"Only the dates skip. Nothing is lost."</small></div>
    </li>
    <li>
      <i class="swatch mistaken">"!"</i>
      <div>"Numbering mistake"<small>"The numbers don't suit the dates."</small></div>
    </li>
  </ul>
}

view Card(thing: Thing) {
  <article class="picked">
    <header>
      <h2>{wording.title(thing)}</h2>
      <span class="muted">{wording.date(thing)}</span>
      if thing is :ghost(ghost, _) {
        <span class="badge danger">"Missing"</span>
        <FoundButton want={:ghost(ghost)}/>
        <MarkButton class="small" mark={Mark.on(ghost)}/>
      }
      if thing is :unprinted(row) {
        <span class="badge">{wording.never_printed}</span>
        if row.contradicted_by is not none { <span class="badge warning">"Contradicted"</span> }
        <EditMarkButton mark={row.mark}/>
      }
      if thing is :known(book) {
        <span class="badge danger">{wording.known_to_exist}</span>
        <FoundButton want={:known(book)}/>
      }
      <button class="ghost icon small end" aria-label="Put it back" on.click={browsing.put_back()}>
        <Icon name={icons.x}/>
      </button>
    </header>
    if thing is :unprinted(row) { <p class="reason">{row.mark.reason}</p> }
    <p>{wording.explanation(thing)}</p>
    if thing is :book(book) { <Listings book={book}/> }
    if thing is :known(book) { <Listings book={book} are_known={true}/> }
  </article>
}

view Listings(book: Book, are_known: Bool = false) {
  <ul class="book-copies">
    for listing in book.listings {
      <li>
        <span>"{listing.entry.label()} · {listing.entry.date}"</span>
        <span class="muted">{listing.entry.note}</span>
        <CorrectButton entry={listing.entry} is_known={are_known}/>
      </li>
    }
  </ul>
}
