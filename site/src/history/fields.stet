// The patchwork of fields that feeds each town.
import random { Rng }
import shading { Rgb, srgb, vec2 }
import ./calendar { end_of, start_of }
import ./chance { between }
import ./land { hilltop, is_in_valley }
import ./land_use { LandUse }
import ./lattice { Lattice, Plot }
import ./life { Life, falling_years }
import ./towns { Town, remoteness }

const crops: [u32; 9] = [
  0xc2a555, 0xa89448, 0x7fa356, 0x5c9460, 0x8c6a4c, 0xcdb878, 0x97a860, 0x8378b0, 0xb0704e,
]

// `furrows` is the angle at which it's ploughed.
pub data Field { plot: Plot, life: Life, crop: Rgb, furrows: F32 }

// A plot is farmed while it's within `reach` radii of a town.
type Holding { plot: Plot, reach: F32, field: Field? = none }

pub type Fields { holdings: List<Holding>, fallow: List<Field> = [] }

pub fn Fields.new(edit rng: Rng, lattice: Lattice) -> Fields {
  low_plots = lattice.plots.filter(
    plot => is_in_valley(plot.middle()) and (plot.middle() - hilltop).length() > 130
  )
  Fields { holdings: low_plots.map(plot => Holding { plot, reach: between(edit rng, 1.5, 2.7) }) }
}

// Every field that's remembered, farmed or not.
pub fn Fields.all(self) -> List<Field> {
  claim every sight: Field {
    every year: F32 {
      @shows(sight, year) == any field in result { field.is_seen_as(sight, year) }
    }
  }

  @fallow + @holdings.filter_map(holding => holding.field)
}

pub fn Fields.farm(edit self, edit rng: Rng, edit uses: LandUse, towns: [Town], era: Int) {
  claim every past: F32 {
    if past <= start_of(era) { @agrees(old self, past) }
  }

  (start, end) = (start_of(era), end_of(era))
  for edit holding in @holdings {
    invariant every past: F32 {
      if past <= start { @agrees(old self, past) }
    }

    plot = holding.plot
    is_wanted =
      0.85 < remoteness(towns, plot.middle(), end) < holding.reach and can_plough(plot, uses)
    if edit holding.field is some(field) and (not is_wanted or rng.chance(0.35)) {
      field.life.end(edit rng, start)
      @fallow.push(field)
      holding.field = none
    }

    if not is_wanted { continue }
    if holding.field is none { holding.field = sown(edit rng, plot, start) }
    uses.take_up(plot.middle(), 31, :field)
  }
}

pub fn Fields.forget_before(edit self, year: F32) {
  claim every later: F32 {
    if later >= year { @agrees(old self, later) }
  }

  @fallow.retain(field => not field.life.is_gone(year, falling_years))
}

fn can_plough(plot: Plot, uses: LandUse) -> Bool {
  [vec2(0.5, 0.5), vec2(0.2, 0.2), vec2(0.8, 0.2), vec2(0.2, 0.8), vec2(0.8, 0.8)].all(
    uv => uses.at(plot.point(uv)) is not :water | :garden
  )
}

fn sown(edit rng: Rng, plot: Plot, year: F32) -> Field {
  side = (if rng.chance(0.5) { plot.b } else { plot.d }) - plot.a
  Field {
    plot,
    life: Life.beginning(edit rng, year),
    crop: srgb(crops[rng.below(crops.size)]) * between(edit rng, 0.7, 1),
    furrows: side.y.atan2(side.x),
  }
}

spec fn Field.is_seen_as(self, sight: Field, year: F32) -> Bool {
  identical(sight, Field { ..self, life: @life.as_of(year) })
    and sight.life.is_there(year, falling_years)
}

// Whether just such a field is to be seen in this year.
pub spec fn Fields.shows(self, sight: Field, year: F32) -> Bool {
  (any field in @fallow { field.is_seen_as(sight, year) }) or any holding in @holdings {
    holding.field is some(field) and field.is_seen_as(sight, year)
  }
}

pub spec fn Fields.agrees(self, other: Fields, year: F32) -> Bool {
  every sight: Field { @shows(sight, year) == other.shows(sight, year) }
}
