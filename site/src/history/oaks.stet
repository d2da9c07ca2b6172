// The oaks that the viewer plants. Only age and the river can fell one.
import shading { Vec2 }
import ../rules/places { Place }
import ./calendar { era_years, year_of }
import ./land { point_of }
import ./life { Life, falling_years }
import ./river { River }

// An oak is this old in its first flash.
pub const sapling_years: F32 = 40

const eras_of_life = 16

// No building or other tree stands within this many paces of one.
pub const clearing: F32 = 20

// `era` is that of its first flash.
pub data Oak { place: Place, era: Int, life: Life, is_drowned: Bool = false }

pub fn Oak.at(self) -> Vec2 { point_of(@place) }

pub type Oaks { pub readonly all: List<Oak> = [] }

pub fn Oaks.new() -> Oaks { Oaks {} }

// Those that are alive in the latest year that has been written.
pub fn Oaks.standing(self) -> List<Oak> { @all.filter(oak => oak.life.goes_on()) }

// Plants an oak that's first seen in `era`.
pub fn Oaks.plant(edit self, place: Place, era: Int) {
  claim every past: F32 {
    if past <= F32(year_of(era - 1)) { @agrees(old self, past) }
  }

  born = F32(year_of(era - 1)) + (era_years - sapling_years)
  @all.push(Oak { place, era, life: Life { born } })
}

// Fells those that don't live to see `era`.
pub fn Oaks.age(edit self, river: River, era: Int) {
  claim every past: F32 {
    if past <= F32(year_of(era - 1)) { @agrees(old self, past) }
  }

  for edit oak in @all {
    if not oak.life.goes_on() { continue }
    oak.is_drowned = river.covers(oak.at(), F32(year_of(era)))
    if oak.is_drowned or era >= oak.era + eras_of_life {
      oak.life.falls = F32(year_of(era - 1)) + 8
    }
  }
}

pub fn Oaks.forget_before(edit self, year: F32) {
  claim every later: F32 {
    if later >= year { @agrees(old self, later) }
  }

  @all.retain(oak => not oak.life.is_gone(year, falling_years))
}

// Nobody can see what will fell an oak until it falls.
spec fn Oak.is_seen_as(self, sight: Oak, year: F32) -> Bool {
  is_drowned = @is_drowned and @life.falls < year
  identical(sight, Oak { ..self, life: @life.as_of(year), is_drowned })
    and sight.life.is_there(year, falling_years)
}

// Whether just such an oak is to be seen in this year.
spec fn Oaks.shows(self, sight: Oak, year: F32) -> Bool {
  any oak in @all { oak.is_seen_as(sight, year) }
}

pub spec fn Oaks.agrees(self, other: Oaks, year: F32) -> Bool {
  every sight: Oak { @shows(sight, year) == other.shows(sight, year) }
}
