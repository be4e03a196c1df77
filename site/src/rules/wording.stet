// Says in plain words what each thing on the shelf is, and why the page thinks so.
import ./books { Book }
import ./census { Fate }
import ./entries { Entry }
import ./facts { Fact, Kind }
import ./gaps { Evidence, Gap }
import ./issues { Issue }
import ./layout { Thing, Unprinted }
import ./marks { Mark }
import ./numbers { Number }
import ./span { Want }

pub const known_to_exist: Text = Kind.known.title
pub const never_printed: Text = Kind.issue.title
const set_aside: Text = "Set aside"

pub fn title(thing: Thing) -> Text {
  match thing {
    :book(book) | :known(book) => book.cover.label()
    :ghost(ghost, _) => ghost.issue.number.describe()
    :unprinted(row) => ends_of(row).map(it => it.number.describe()).join(" to ")
    :pause(gap, _) => "Paused for {pause_length(gap)}"
    :mistake(gap, _) => mistake_title(gap)
  }
}

pub fn date(thing: Thing) -> Text {
  match thing {
    :book(book) | :known(book) => book.cover.date
    :ghost(ghost, _) => ghost.due()
    :unprinted(row) if row.ghosts is [only] => only.due()
    :unprinted(row) => ends_of(row).map(it => it.date.describe()).join(" to ")
    :pause(_, (before, after)) => "Between {before.date} and {after.date}"
    :mistake(_, (_, after)) => after.date
  }
}

// The first issue of a row, and its last if that's another.
fn ends_of(row: Unprinted) -> List<Issue> {
  (first, last) = (row.ghosts[0].issue, row.ghosts[row.ghosts.size - 1].issue)
  if row.ghosts.size == 1 { [first] } else { [first, last] }
}

// One line that tells this thing from every other.
pub fn caption(thing: Thing) -> Text {
  line = "{title(thing)} · {date(thing)}"
  match thing {
    :ghost(_, _) => "Missing: {line}"
    :known(_) => "{known_to_exist}: {line}"
    :unprinted(_) => "{never_printed}: {line}"
    else => line
  }
}

pub fn explanation(thing: Thing) -> Text {
  match thing {
    :book(book) => explain_book(book)
    :known(book) => explain_known(book)
    :ghost(ghost, between) => "{passage(between)} {explain_evidence(ghost.evidence)}"
    :unprinted(row) => explain_unprinted(row)
    :pause(_, between) => "{passage(between)} The numbering is unbroken, so nothing is wanted."
    :mistake(gap, between) => "{passage(between)} {explain_mistake(gap)}"
  }
}

// A known issue's numbers are as they were entered.
pub fn numbers_of(want: Want) -> Text {
  match want {
    :ghost(ghost) => ghost.issue.number.describe()
    :known(book) => book.cover.label()
  }
}

pub fn due(want: Want) -> Text {
  if want is :ghost(ghost) { ghost.due() } else { want.issue().date.describe() }
}

pub fn evidence_for(want: Want) -> Text {
  if want is :ghost(ghost) { ghost.evidence.summary } else { known_to_exist }
}

pub fn kind_of(mark: Mark) -> Text { Fact.mark(mark).kind().title }

pub fn subject_of(mark: Mark) -> Text {
  if mark.subject is :months(span) { return span.describe() }
  entry = mark.entry()
  "{entry.label()} · {entry.date}"
}

// The time in which issues were due and none came.
pub fn pause_length(gap: Gap) -> Text {
  per_year = min(gap.before.rhythm.per_year, gap.after.rhythm.per_year)
  months = gap.room.least * 12 / per_year
  if months >= 24 { return ((months + 6) / 12).with_noun("year", "years") }
  if months >= 3 or per_year <= 12 { return months.with_noun("month", "months") }
  (gap.room.least * 52 / per_year).with_noun("week", "weeks")
}

fn passage(between: (Entry, Entry)) -> Text {
  (before, after) = between
  "The shelf goes from {cited(before)} to {cited(after)}."
}

table explain_evidence(evidence: Evidence) -> Str {
  :clear         => "Both the dates and the numbers leave room for this issue."
  :volume_end    => "The dates leave room, and the volume probably ran this far."
  :date_unsure   => "This number is skipped. The paper also paused, so its date is unsure."
  :number_unsure => "More numbers are skipped than the dates allow, so this one is a guess."
}

fn mistake_title(gap: Gap) -> Text {
  match gap.numbering.step {
    :repeats => "A number is used twice"
    :skips_volume => "A volume is skipped"
    :goes_back if gap.after.printed.number.first == 1 => "The numbering starts again"
    :goes_back => "The numbering goes back"
    :skips | :unbroken => "The numbering jumps"
  }
}

fn explain_mistake(gap: Gap) -> Text {
  if gap.numbering.step is :repeats | :goes_back {
    return "No number is skipped, so nothing is wanted."
  }

  if gap.ghosts.is_empty() {
    return "The dates leave no room for that, so nothing is wanted."
  }

  "The dates account for only {gap.ghosts.size.with_noun("lost issue", "lost issues")}."
}

fn explain_book(book: Book) -> Text {
  width = book.spine.printed.number.width()
  var sentences = List<Text>()
  match book.spine.standing {
    :in_sequence => {}
    :misprint(meant) => sentences.push(explain_misprint(meant))
    :stray | :misdated(_) => sentences.push(
      "Its number doesn't fit between its neighbors. Check the cover's date and number."
    )
  }

  if not book.repeats.is_empty() {
    sentences.push(explain_repeats(book.repeats, width))
  } else if width == 2 {
    sentences.push("This double issue fills both of its numbers.")
  } else if width > 2 {
    sentences.push("This combined issue fills all {width} of its numbers.")
  }

  if book.listings.size > 1 {
    sentences.push("Its {book.listings.size} copies count as one.")
  }

  sentences.join(" ")
}

fn explain_misprint(meant: Number) -> Text {
  "Its place suggests that {meant.describe()} was meant, so it counts as that."
}

fn explain_known(book: Book) -> Text {
  var sentences: List<Text> = ["This issue is on record, and isn't in the boxes."]
  if book.spine.standing is :misprint(meant) { sentences.push(explain_misprint(meant)) }
  if book.spine.printed.number.width() > 1 {
    sentences.push("It counts as {book.count()} missing.")
  }

  if book.listings.size > 1 {
    sentences.push("Its {book.listings.size} records count as one.")
  }

  sentences.join(" ")
}

fn explain_unprinted(row: Unprinted) -> Text {
  count = row.ghosts.size.with_noun("issue", "issues")
  effect = "A mark keeps {count} here off the wanted list."
  if row.contradicted_by is some(entry) { "{effect} {contradiction(entry)}" } else { effect }
}

// What became of a known issue, and why.
pub fn fate_of(fate: Fate) -> (Text, Text) {
  match fate {
    :wanted => ("Wanted", "")
    :owned(by) => ("Owned", "We have {cited(by)}.")
    :between(before, after) => (
      set_aside,
      "It falls between our {cited(before)} and {cited(after)}, whose numbers follow each other.",
    )
    :out_of_order => (set_aside, "Its number is out of order for its date.")
    :repeated => (set_aside, "Its number is counted with a double that's known to exist.")
    :unreadable => (set_aside, "Its date or its numbers can't be read.")
  }
}

fn cited(entry: Entry) -> Text { "{entry.label()} ({entry.date})" }

pub fn contradiction(entry: Entry) -> Text { "{cited(entry)} has turned up under the mark." }

fn explain_repeats(repeats: [Int], width: Int) -> Text {
  numbers = repeats.map(number => "No. {number}").join(" and ")
  those = if repeats.size == 1 { "that number" } else { "those numbers" }
  reach = if repeats.size == width { "to the count" } else { "for {those}" }
  "Another copy is counted as {numbers}, so this one adds nothing {reach}."
}
