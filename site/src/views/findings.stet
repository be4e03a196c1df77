// The pauses or the numbering mistakes in the selected span.
import ../browsing
import ../rules/layout { Thing }
import ../rules/wording

pub view Findings(things: List<Thing>, empty: Str) {
  if things.is_empty() { <p class="empty">{empty}</p> }
  <ul class="list findings">
    for at, thing in things key at {
      <li>
        <div>
          <button class="link" on.click={browsing.go_to(thing.bookmark())}>
            {wording.caption(thing)}
          </button>
          <small>{wording.explanation(thing)}</small>
        </div>
      </li>
    }
  </ul>
}
