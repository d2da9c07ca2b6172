// The valley's history, which grows from a seed, one era at a time.
//
// Nothing in it is a snapshot. Each thing carries the years in which it came and went, so one
// history can be drawn as it was in any year, and in a different year at each place. A new era only
// writes dates that lie within it, which is why what a flash has shown can't change afterward.
import random { Rng }
import ./calendar { year_of }
import ./land { Land }
import ./river { River }

// The valley has this many eras behind it when the page opens.
const eras_of_prehistory = 14

// `era` is the latest that has been written.
pub type Valley {
  pub readonly era: Int,
  pub readonly land: Land,
  pub readonly river: River,
  rng: Rng,
}

pub fn Valley.new(seed: u32) -> Valley {
  land = Land(seed)
  var rng = random.new(seed)
  var valley = Valley { era: -eras_of_prehistory, land, river: River(land), rng }
  while valley.era < 0 { valley.grow() }
  valley.forget_before(0)
  valley
}

// Writes the next fifty years.
pub fn Valley.grow(edit self) {
  year = F32(year_of(@era))
  @river.flow(@land, year)
  @era += 1
}

// Drops whatever had vanished by this era.
pub fn Valley.forget_before(edit self, era: Int) {
  year = F32(year_of(era))
  @river.forget_before(year)
}
