// A repeating event: a rule, and the local time that it starts from.

import zone { LocalTime }
import ./occurrences { Occurrences }
import ./pattern { Pattern }
import ./rules { Conflict, Rule }
import ./wall_clock { second_of }

pub type Series { pub readonly rule: Rule, pub readonly start: LocalTime }
  claim @rule.fits_together() and @start.time.ms == 0

pub Series is Equal

pub type SeriesError = fractional_start

pub SeriesError is Shown {
  fn text(self) -> Text {
    match self {
      :fractional_start => "a series has to start on a whole second"
    }
  }
}

pub fn Series.new(take rule: Rule, start: LocalTime) -> Series fails Conflict | SeriesError {
  claim succeeds == ((old rule).fits_together() and start.time.ms == 0)

  if rule.conflict() is some(conflict) { fail conflict }

  // Occurrences are whole seconds, so the one that was meant to be first would be before the start.
  if start.time.ms != 0 { fail SeriesError.fractional_start }
  Series { rule, start }
}

// Begins a search at the start of the series. Nothing is looked for until `next` is called.
pub fn Series.occurrences(self) -> Occurrences {
  start = second_of(@start)
  occurrences.begin(Pattern(@rule, start), start)
}
