// The shelf itself, which scrolls sideways.
import widgets/list_keys
import ../browsing
import ../collection
import ../rules/books { Book }
import ../rules/layout { Month, Thing, Unprinted, Year, bookend_width }
import ../rules/numbers { issue_words, unlabeled, volume_words }
import ../rules/span { Span }
import ../rules/wording

pub view Shelf() {
  // A shelf that's drawn afresh starts at its left end, wherever the last one was.
  task start_at_left { browsing.note_scroll(0.0) }

  <section
    id="shelf"
    class="shelf"
    aria-label="The shelf"
    on.scroll={browsing.note_scroll(event.left)}
  >
    for decade in collection.shelf.decades {
      <div class="decade">
        <h2 class="bookend" style.width="{bookend_width}px"><span>"{decade.start}s"</span></h2>
        for year in decade.years { <Bay year={year}/> }
      </div>
    }
  </section>
}

// A century has thousands of spines, so a year's are only drawn while it's near the window, or has
// the one that's been picked.
view Bay(year: Year) {
  live has_picked =
    browsing.picked is some(place) and year.months.any(it => it.places.has(Size(place)))
  live is_drawn = browsing.is_near_window(year) or @has_picked

  <div class="bay" style.width="{year.width}px" role="group" aria-label="{year.number}">
    <div class="months">
      if year.months.is_empty() {
        is_unprinted = collection.shelf.is_unprinted(year.number)
        <i class="silent">
          {if is_unprinted { "Nothing was printed" } else { "No issues known" }}
        </i>
      }
      if @is_drawn {
        for month in year.months key month.places[0] { <Pigeonhole month={month}/> }
      }
    </div>
    <button
      class="plain plate"
      aria-label="Select {year.number}"
      on.click={browsing.select(Span.of_years(year.number, year.number))}
    >
      "{year.number}"
    </button>
  </div>
}

view Pigeonhole(month: Month) {
  <div
    class="month"
    class.outside={not browsing.selected.has_month(month.index)}
    style.width="{month.width}px"
  >
    <div class="things">
      for place in month.places {
        item = collection.shelf.items.get(place) else continue
        <Slot place={place} thing={item.thing}/>
      }
    </div>
    <span class="month-name" aria-hidden="true">{month.label}</span>
  </div>
}

// The Tab key stops once on the whole shelf, and the arrow keys walk along it.
fn walk(from: Size, event: KeyEvent) {
  move = list_keys.move_for(event.key, :row) else return
  place =
    list_keys.item_after(move, from, collection.shelf.items.size, :stop, _ => true) else return
  event.prevent_default()
  browsing.pick(place)
  Window.focus("slot-{place}")
}

view Slot(place: Size, thing: Thing) {
  live caption = wording.caption(thing)
  live is_picked = browsing.picked == place
  live is_tab_stop = browsing.tab_stop == place

  <button
    id="slot-{place}"
    class="plain slot slot-{thing.name}"
    style.width="{thing.width()}px"
    aria-label={@caption}
    aria-pressed={@is_picked}
    data-tip={@caption}
    tabindex={if @is_tab_stop { "0" } else { "-1" }}
    on.click={if @is_picked { browsing.put_back() } else { browsing.pick(place) }}
    on.keydown={walk(place, event)}
  >
    match thing {
      :book(book) => <Spine book={book}/>
      :known(book) => <span class="spine known {book.spine.rhythm.name}">
        <Numbers book={book}/>
      </span>
      :ghost(ghost, _) => <span class="spine lost {ghost.rhythm.name}">
        <b class.long={ghost.issue.number.first > 99}>"{ghost.issue.number.first}"</b>
      </span>
      :unprinted(row) => <UnprintedCard row={row}/>
      :pause(gap, _) => <span class="pause-card"><i>"Paused"</i>{wording.pause_length(gap)}</span>
      :mistake(_, _) => <span class="slip">"!"</span>
    }
  </button>
}

view UnprintedCard(row: Unprinted) {
  <span class="unprinted-card">
    <i>{wording.never_printed}</i>
    <span>{row.ghosts.size.with_noun("issue", "issues")}</span>
    <span class="reason">{row.mark.reason}</span>
    if row.contradicted_by is not none { <b>"Contradicted"</b> }
  </span>
}

view Spine(book: Book) {
  printed = book.spine.printed

  if book.is_flagged() { <span class="flag">"!"</span> }
  <span
    class="spine held {book.spine.rhythm.name}"
    class.odd={(printed.number.volume else printed.date.first.year) % 2 == 1}
    class.duplicated={book.listings.size > 1}
    style.--wear={printed.number.first * 7 % 5}
  >
    <Numbers book={book} copies={book.listings.size}/>
  </span>
}

view Numbers(book: Book, copies: Int = 0) {
  number = unlabeled(book.cover.number, issue_words)
  volume = unlabeled(book.cover.volume, volume_words)

  <b class.long={number.char_count() > 2 * book.spine.printed.number.width()}>{number}</b>
  if copies > 1 { <em>"×{copies}"</em> }
  if book.cover.has_volume() {
    <small class.long={volume.char_count() > 3}>{volume}</small>
  }
}
