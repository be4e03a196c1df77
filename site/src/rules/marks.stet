// A mark says that one issue, or all those of some months, was never printed. It's no evidence, so
// it only comes in once the ghosts have been found.
import json { Json }
import ./census { Census }
import ./dates { CoverDate, month_name, season_end }
import ./entries { Entry, Problem }
import ./gaps { Ghost, fills_any_of }
import ./issues { Issue }
import ./numbers { Number }
import ./read_date { read_date }
import ./span { Span }

// An issue's `month` is where its ghost was expected when it was marked.
pub type Subject = issue(volume: Int?, number: Int, month: Int) | months(Span)
Subject is Json

pub data Mark { subject: Subject, reason: Text = "" }
pub Mark is Json

// A ghost can move a little as more copies turn up, and still be the issue that was marked.
const drift_months = 3

pub fn Mark.on(ghost: Ghost) -> Mark {
  number = ghost.issue.number
  Mark { subject: :issue(number.volume, number.first, ghost.issue.date.month()) }
}

// The mark in words, as a form or a spreadsheet has it.
pub fn Mark.entry(self) -> Entry {
  match @subject {
    :issue(volume, number, month) => Entry {
      date: in_words(month),
      volume: volume.map(it => "{it}") else "",
      number: "{number}",
      note: @reason,
    }
    :months(span) => {
      date = "{in_words(span.from)} to {in_words(span.to)}"
      Entry { date, volume: "", number: "", note: @reason }
    }
  }
}

fn in_words(month: Int) -> Text { "{month_name(month)} {month / 12}" }

pub fn Mark.of_issue(entry: Entry) -> Mark fails Problem {
  issue = entry.issue()
  if issue.number.width() > 1 { fail Problem.one_number }
  subject: Subject = :issue(issue.number.volume, issue.number.first, issue.date.month())
  Mark { subject, reason: entry.note }
}

pub fn Mark.of_months(entry: Entry) -> Mark fails Problem {
  (start, end) = entry.date.cut_text(" to ")
  first = read_date(start, order: entry.order) else fail Problem.months
  last = read_date(end else start, order: entry.order) else fail Problem.months
  to = if last.is_season() { season_end(last.last_month()) } else { last.last_month() }
  if to < first.month() { fail Problem.months }
  Mark { subject: :months(Span { from: first.month(), to }), reason: entry.note }
}

pub fn Mark.covers(self, ghost: Ghost) -> Bool {
  spec own = ghost.issue.number
  spec expected = 12 * Int(ghost.issue.date.first.year) + ghost.issue.date.first.month - 1
  claim result == match @subject {
    :issue(volume, number, month) => own.first == number == own.last
      and (volume is none or own.volume is none or own.volume == volume)
      and month - 3 <= expected <= month + 3
    :months(span) => span.from <= expected <= span.to
  }

  match @subject {
    :issue(volume, number, month) => Number.single(volume, number).fills(ghost.issue.number)
      and (ghost.issue.date.month() - month).abs() <= drift_months
    :months(span) => span.has(ghost.issue.date)
  }
}

// Of several marks the widest is taken, so that it isn't drawn in pieces.
pub fn mark_over(ghost: Ghost, marks: [Mark]) -> Mark? {
  claim (result is none) == not marks.any(mark => mark.covers(ghost))
  claim if result is some(mark) { marks.has(mark) and mark.covers(ghost) }

  marks
    .filter(mark => mark.covers(ghost))
    .min_by(mark => if mark.subject is :months(span) { span.from - span.to } else { 1 })
}

// The first copy or known issue that has turned up under the mark.
pub fn Mark.contradiction(self, census: Census) -> Entry? {
  spine = try match @subject {
    :months(span) => census.whole.spines.first_where(it => span.has(it.printed.date))
    :issue(volume, number, month) => {
      date = CoverDate.over(month, month, :month) else panic("the month came from a date")
      issue = Issue { date, number: Number.single(volume, number) }
      census.whole.spines.first_where(it => fills_any_of(it, issue))
    }
  }

  census.known.first_where(it => it.spine.printed == spine.printed)?.cover
    else census.holdings.first_where(it => it.issue == spine.printed)?.entry
}
