// The whole run at a glance, with a column for each year, and the controls that select a span.
import widgets/range_slider { Range }
import ../browsing
import ../collection
import ../rules/calendar { Stripe, stripes_of }
import ../rules/span { Span }

live first_year = browsing.whole.first_year()
live year_count = browsing.whole.last_year() - @first_year + 1

// A run with up to this many years has each of them labeled, and a longer one just its decades.
const most_labeled_years = 12

pub view Overview() {
  <section class="overview" aria-label="The whole run">
    <header>
      <h2>"The whole run"</h2>
      <span class="muted">"Drag across the years to select a span."</span>
      <Eras/>
    </header>
    <div class="chart" style.--years={@year_count}>
      <div class="month-axis" aria-hidden="true"><span>"Jan"</span><span>"Dec"</span></div>
      <div>
        <div class="track"><WindowMarker/></div>
        <Calendar/>
        <Axis/>
        if @year_count > 1 { <YearSlider key={(@first_year, @year_count)}/> }
      </div>
    </div>
  </section>
}

view Eras() {
  <div class="eras">
    for at, era in collection.census.whole.eras() key at {
      <button
        class="small ghost"
        on.click={browsing.select_and_show(Span { from: era.from, to: era.to })}
      >
        <i class="{era.rhythm.name}"></i>
        "{era.rhythm.title} {Span.of_years(era.from / 12, era.to / 12).describe()}"
      </button>
    }
    if not collection.census.whole.has_rhythm {
      <span class="muted">"There are too few copies to tell the rhythm."</span>
    }
  </div>
}

view WindowMarker() {
  first = browsing.years_in_view.first() else return

  <div
    data-tip="The part of the shelf that's in view"
    style.margin-left="{F64(first.number - @first_year) * 100.0 / F64(@year_count)}%"
    style.width="{F64(browsing.years_in_view.size) * 100.0 / F64(@year_count)}%"
  ></div>
}

type Drag { anchor: Int, before: Span }

fn year_at(event: PointerEvent) -> Int {
  @first_year
    + (event.x / event.width * F64(@year_count)).floor().to_int_clamped(0, @year_count - 1)
}

view Calendar() {
  var drag: Drag? = none
  live stripes = stripes_of(collection.shelf.items)

  fn follow(event: PointerEvent) {
    if @drag is some(drag) {
      browsing.select_and_show(Span.of_years(drag.anchor, year_at(event)))
    }
  }

  <svg
    class="calendar"
    viewBox="{@first_year} 0 {@year_count} 12"
    preserveAspectRatio="none"
    role="img"
    aria-label="Each month of the run, marked as held, missing, paused or never printed"
    on.pointerdown={
      if event.button != 0 { return }
      @drag = Drag { anchor: year_at(event), before: browsing.selected }
      follow(event)
    }
    on.pointermove={follow(event)}
    on.pointerup={@drag = none}
    // The browser cancels a touch that turns out to be a scroll, which wasn't meant to select.
    on.pointercancel={
      if @drag.take() is some(canceled) { browsing.select_and_show(canceled.before) }
    }
  >
    for stripe in @stripes {
      <MonthStripe stripe={stripe}/>
    }
    for year in collection.years { <YearCover year={year.number}/> }
    for row in 1..12 {
      <line x1={@first_year} x2={@first_year + @year_count} y1={row} y2={row}/>
    }
  </svg>
}

view MonthStripe(stripe: Stripe) {
  (year, month) = (stripe.from / 12, stripe.from % 12)

  if stripe.shade is :held(rhythm) {
    <rect class="held {rhythm.name}" x={year} y={month} width="1" height={stripe.months}/>
  } else {
    <rect class="{stripe.shade.name}" x={year} y={month} width="1" height={stripe.months}/>
  }
}

// Rules a year off from the one before, and fades its months that aren't selected.
view YearCover(year: Int) {
  before = (browsing.selected.from - year * 12).clamp(0, 12)
  after = (year * 12 + 11 - browsing.selected.to).clamp(0, 12)

  if before > 0 {
    <rect class="veil" x={year} y="0" width="1" height={before}/>
  }
  if after > 0 {
    <rect class="veil" x={year} y={12 - after} width="1" height={after}/>
  }
  <line class.decade={year % 10 == 0} x1={year} x2={year} y1="0" y2="12"/>
}

view Axis() {
  <div class="axis">
    if @year_count <= most_labeled_years {
      for year in collection.years {
        <Tick label="{year.number}" from={year.number} count={1}/>
      }
    } else {
      for decade in collection.shelf.decades {
        <Tick label="{decade.start}s" from={decade.years[0].number} count={decade.years.size}/>
      }
    }
  </div>
}

view Tick(label: Str, from: Int, count: Int) {
  years = Span.of_years(from, from + count - 1)

  <button
    class="plain"
    style.flex-grow={count}
    aria-label={label}
    aria-pressed={browsing.selected == years}
    on.click={browsing.select_and_show(years)}
  >
    <span>{label}</span>
  </button>
}

fn selected_years() -> Range {
  Range { low: browsing.selected.first_year(), high: browsing.selected.last_year() }
}

view YearSlider() {
  var years = selected_years()

  task follow_selection {
    restart on browsing.selected

    @years = selected_years()
  }

  <range_slider.Slider
    class="slider"
    aria-label="Selected years"
    low_label="First year"
    high_label="Last year"
    min={@first_year}
    max={browsing.whole.last_year()}
    value={edit @years}
    on.input={browsing.select_and_show(Span.of_years(@years.low, @years.high))}
  />
}
