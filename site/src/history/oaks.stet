// The oaks that the viewer plants. Only age and the river can fell one.
import shading { Vec2, saturate, smoothstep, srgb }
import ../rules/places { Place }
import ./calendar { end_of, era_years, start_of, year_of }
import ./land { point_of }
import ./life { Life }
import ./river { River }

// An oak is this old in its first flash.
pub const sapling_years: F32 = 40

const eras_of_life = 16

// No building or other tree stands within this many paces of one.
pub const clearing: F32 = 20

// Its grove spreads this many paces, and thins out over this many years once the oak has gone.
const grove_radius: F32 = 130
const grove_years: F32 = 500

// Its leaves are brighter than a wild oak's, and its grove's take after them.
pub const leaves = srgb(0xa5d23c)

// `era` is that of its first flash.
pub data Oak { place: Place, era: Int, life: Life, is_drowned: Bool = false }

pub fn Oak.at(self) -> Vec2 { point_of(@place) }

// How well its acorns do at a spot, from 0 to 1.
fn Oak.seeding(self, at: Vec2, year: F32) -> F32 {
  // This is asked of every oak at every site in the woods, and the cheap tests turn most away.
  if year - @life.falls >= grove_years or (at.x - F32(@place.x)).abs() >= grove_radius { return 0 }
  reach = grove_radius * (0.4 + 0.6 * saturate((year - @life.born) / 300))
  smoothstep(reach, reach * 0.7, (at - @at()).length())
    * smoothstep(grove_years, grove_years / 2, year - @life.falls)
}

// An oak is remembered for as long as its grove lasts.
pub type Oaks { pub readonly all: List<Oak> = [] }

pub fn Oaks.new() -> Oaks { Oaks {} }

// Those that are alive in the latest year that has been written.
pub fn Oaks.standing(self) -> List<Oak> { @all.filter(oak => oak.life.goes_on()) }

pub fn Oaks.seeding(self, at: Vec2, year: F32) -> F32 {
  var best: F32 = 0
  for oak in @all { best = max(best, oak.seeding(at, year)) }
  best
}

// Plants an oak that's first seen in `era`.
pub fn Oaks.plant(edit self, place: Place, era: Int) {
  claim every past: F32 {
    if past <= start_of(era) { @agrees(old self, past) }
  }

  born = start_of(era) + (era_years - sapling_years)
  @all.push(Oak { place, era, life: Life { born } })
}

// Fells those that don't live to see `era`.
pub fn Oaks.age(edit self, river: River, era: Int) {
  claim every past: F32 {
    if past <= start_of(era) { @agrees(old self, past) }
  }

  // Only water and 800 years fell one, and neither spares it.
  claim @all.size == (old @all).size
  claim every k, oak in old @all {
    @all[k].place == oak.place
      and @all[k].era == oak.era
      and @all[k].life.goes_on()
        == (oak.life.goes_on()
          and year_of(era) - year_of(oak.era) < 800
          and not river.covers(oak.at(), end_of(era)))
  }

  for edit oak in @all {
    if not oak.life.goes_on() { continue }
    oak.is_drowned = river.covers(oak.at(), end_of(era))
    if oak.is_drowned or era >= oak.era + eras_of_life { oak.life.falls = start_of(era) + 8 }
  }
}

pub fn Oaks.forget_before(edit self, year: F32) {
  claim every later: F32 {
    if later >= year { @agrees(old self, later) }
  }

  @all.retain(oak => not oak.life.is_gone(year, grove_years))
}

// Nobody can see what will fell an oak until it falls.
spec fn Oak.is_seen_as(self, sight: Oak, year: F32) -> Bool {
  is_drowned = @is_drowned and @life.falls < year
  identical(sight, Oak { ..self, life: @life.as_of(year), is_drowned })
    and sight.life.is_there(year, grove_years)
}

// Whether just such an oak, or its grove, is to be seen in this year.
spec fn Oaks.shows(self, sight: Oak, year: F32) -> Bool {
  any oak in @all { oak.is_seen_as(sight, year) }
}

pub spec fn Oaks.agrees(self, other: Oaks, year: F32) -> Bool {
  every sight: Oak { @shows(sight, year) == other.shows(sight, year) }
}
