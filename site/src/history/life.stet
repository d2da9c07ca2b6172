// When a tree, a house or a field came and went.
import random { Rng }
import shading { smoothstep }
import ./calendar { era_years }
import ./chance { between }

// A thing takes this long to fall, and then it's gone or in ruins.
pub const falling_years: F32 = 14

const not_yet: F32 = 1e30

pub data Life { born: F32, falls: F32 = not_yet }

// A life that begins at some time in the era after `year`, and soon enough to be seen at its end.
pub fn Life.beginning(edit rng: Rng, year: F32) -> Life {
  Life { born: year + between(edit rng, 1, 34) }
}

// Ends a life at some time in the era after `year`, so that its fall is over by the era's end.
pub fn Life.end(edit self, edit rng: Rng, year: F32) {
  if @goes_on() {
    @falls = year + between(edit rng, 1, F32(era_years) - falling_years)
  }
}

// Whether it's still there in the latest year that has been written.
pub fn Life.goes_on(self) -> Bool { @falls == not_yet }

// Goes from 0 to 1 over its first `span` years.
pub fn Life.grown(self, year: F32, span: F32) -> F32 { smoothstep(0, span, year - @born) }

pub fn Life.fallen(self, year: F32) -> F32 { smoothstep(0, falling_years, year - @falls) }
