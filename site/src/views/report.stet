// How complete the selected span is, and the lists that go with it.
import ../browsing
import ../collection
import ../rules/dates { month_index, month_names }
import ../rules/marks { Mark }
import ../rules/span { Tally }
import ./lists { Lists }
import ./mark_dialog { MarkButton }

pub view Report() {
  <section class="report" aria-label="The selected span">
    <Summary/>
    <div class="lists"><Lists/></div>
  </section>
}

view Summary() {
  live tally = Tally(collection.census, collection.marks, browsing.selected)

  <div class="summary">
    <h2>{browsing.selected.describe()}</h2>
    if @tally.percent() is some(percent) {
      <p class="percent" role="status"><strong>"{percent}%"</strong>" complete"</p>
      <div class="bar"><div style.width="{percent}%"></div></div>
      <p class="tally">
        "{@tally.held.with_commas()} of {@tally.expected().with_commas()} on the shelf, "
        "{@tally.missing.with_commas()} missing"
      </p>
    } else {
      <p class="tally" role="status">"No issue is known to have come out in this span."</p>
    }
    <MonthPicker
      label="From"
      month={browsing.selected.from}
      on.pick={browsing.select_and_show(browsing.selected.starting(value))}
    />
    <MonthPicker
      label="To"
      month={browsing.selected.to}
      on.pick={browsing.select_and_show(browsing.selected.ending(value))}
    />
    <button disabled={browsing.selected == browsing.whole} on.click={browsing.select_all()}>
      "Select the whole run"
    </button>
    <MarkButton mark={Mark { subject: :months(browsing.selected) }}/>
    <small class="muted">
      "A double issue counts as two, and a duplicate adds nothing. Nothing is counted before the oldest copy or known issue, or after the newest."
    </small>
  </div>
}

view MonthPicker(label: Str, month: Int, on.pick: Int) {
  <div class="picker">
    <span aria-hidden="true">{label}</span>
    <select
      aria-label="{label} month"
      value={month % 12 + 1}
      on.change={on.pick(month_index(month / 12, value))}
    >
      for index, name in month_names key index { <option value="{index + 1}">{name}</option> }
    </select>
    <select
      aria-label="{label} year"
      value={month / 12}
      on.change={on.pick(month_index(value, month % 12 + 1))}
    >
      for year in browsing.whole.first_year()..=browsing.whole.last_year() {
        <option value="{year}">"{year}"</option>
      }
    </select>
  </div>
}
