// When a tree, a house or a field came and went.
import random { Rng }
import shading { smoothstep }
import ./calendar { era_years }
import ./chance { date_after }

// A thing takes this long to fall, and then it's gone or in ruins.
pub const falling_years: F32 = 14

pub const not_yet: F32 = 1e30

pub data Life { born: F32, falls: F32 = not_yet }

// A life that begins at some time in the era after `year`, and soon enough to be seen at its end.
pub fn Life.beginning(edit rng: Rng, year: F32) -> Life {
  claim not (result.born < year)

  Life { born: date_after(edit rng, year, 1, 34) }
}

// Ends a life at some time in the era after `year`, so that its fall is over by the era's end.
pub fn Life.end(edit self, edit rng: Rng, year: F32) {
  claim every past: F32 {
    if past <= year { identical(@as_of(past), (old self).as_of(past)) }
  }

  claim if old @goes_on() { not (@falls < year) }

  if @goes_on() {
    @falls = date_after(edit rng, year, 1, F32(era_years) - falling_years)
  }
}

// Whether it's still there in the latest year that has been written.
pub fn Life.goes_on(self) -> Bool { @falls == not_yet }

// Goes from 0 to 1 over its first `span` years.
pub fn Life.grown(self, year: F32, span: F32) -> F32 { smoothstep(0, span, year - @born) }

pub fn Life.fallen(self, year: F32) -> F32 { smoothstep(0, falling_years, year - @falls) }

// Whether its fall began more than `span` years ago.
pub fn Life.is_gone(self, year: F32, span: F32) -> Bool {
  claim if result and span >= 0 { @stays_gone(year, span) }

  year > @falls + span
}

// A life as it's known in one year, which is without any fall that's still to come.
pub spec fn Life.as_of(self, year: F32) -> Life {
  if @falls < year { self } else { Life { born: @born } }
}

// Whether there's anything to see of a thing that lasts for `span` years after its fall begins.
pub spec fn Life.is_there(self, year: F32, span: F32) -> Bool { @born < year <= @falls + span }

pub spec fn Life.stays_gone(self, year: F32, span: F32) -> Bool {
  every later: F32 {
    if later >= year { not @as_of(later).is_there(later, span) }
  }
}
