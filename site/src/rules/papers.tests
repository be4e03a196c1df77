// What the tests' imaginary papers share. It's worked out apart from the rules that they check.
import time { Date }
import ./rhythm { Rhythm }

// With `no_volumes`, the numbers run on too.
pub type Scheme = yearly_volumes | running_numbers | no_volumes

// These are for the issue that has `at` others before it, with `length` issues to a volume.
pub fn Scheme.volume(self, at: Int, length: Int) -> Int? {
  if self == :no_volumes { none } else { at / length + 1 }
}

pub fn Scheme.volume_in_print(self, at: Int, length: Int) -> Text {
  @volume(at, length).map(it => "{it}") else ""
}

pub fn Scheme.number(self, at: Int, length: Int) -> Int {
  1 + if self == :yearly_volumes { at % length } else { at }
}

pub fn day_of(year: Int, month: Int, day: Int) -> Date {
  Date.of(year, month, day) else panic("that's a date")
}

// The day of the issue that's due this many after the one at the `start`.
pub fn day_after(start: Date, issues: Int, rhythm: Rhythm) -> Date {
  day = if rhythm.months == 0 {
    start.plus_days(issues * rhythm.days)
  } else {
    start.plus_months(issues * rhythm.months)
  }

  day else panic("it's in range")
}
