// A map of what year it is at each place. Everything is drawn as it stood in the year that this map
// gives, so the present and a flash differ only in their maps.
import gpu
import graphics as g
import shading { Vec2, exp, floor, fract, rgba, smoothstep, transparent }
import ../history/calendar { end_of, era_years }
import ../history/land { extent, point_of }
import ../rules/places
import ../rules/storm { Storm, Strike }

// Behind a ring, the fifty years play out over this many paces.
pub const wake: F32 = 120

// The map has one texel for each square of this many paces.
const texel = 4

// All of a field, or of a piece of lane or river, is within this many paces of its middle, with
// a few texels to spare.
const nearby: F32 = 90

pub data Ring { center: Vec2, radius: F32 }

// The rings that are in the valley, newest first.
pub fn rings_of(storm: Storm) -> List<Ring> {
  storm.strikes.reversed().map(strike => Ring {
    center: point_of(strike.place),
    radius: F32(storm.now - strike.time) / F32(places.ms_per_pace),
  })
}

// How many paces the ring has gone past a point.
pub fn Ring.past(self, at: Vec2) -> F32 { @radius - (at - @center).length() }

// What the thunder has done to a place. `eras` counts from the settled era, and no place nearby
// differs from that by more than `spread`. `tremor` swings between -1 and 1 just behind a ring.
pub data Passage { eras: F32 = 0, spread: F32 = 0, tremor: F32 = 0 }

// This is Storm.era_at, smoothed over each ring's wake.
fn passage_at(rings: [Ring], at: Vec2) -> Passage {
  var passage = Passage {}
  var farthest = -nearby
  for ring in rings {
    past = ring.past(at)
    if past > max(farthest, 0) { passage.tremor += (past * 0.11).sin() * exp(-past / 45) }

    // An era arrives with its own ring or any newer one.
    farthest = max(farthest, past)
    passage.eras += arrived(farthest)
    passage.spread += arrived(farthest + nearby) - arrived(farthest - nearby)
  }

  passage
}

// How much of an era has come, this many paces behind its ring. The change begins a little way
// behind, so that blending texels can't carry it ahead.
fn arrived(past: F32) -> F32 { smoothstep(texel * 1.5, wake, past) }

// Every place near some point is in one of these years.
pub data Period { first: F32, last: F32 }

// Whether any of them is between these two.
pub fn Period.meets(self, from: F32, to: F32) -> Bool { from <= @last and @first <= to }

// This has a year of slack for rounding.
fn Passage.period(self, base_year: F32) -> Period {
  (year, leeway) = (base_year + @eras * era_years, @spread * era_years + 1)
  Period { first: year - leeway, last: year + leeway }
}

pub type YearMap { texture: g.Texture, base_year: F32 }

// Whatever thunder shakes or jolts goes by this map's tremor, and a still map has none.
pub fn YearMap.of_present(edit frame: g.Frame, storm: Storm, is_still: Bool) -> YearMap {
  rings = gpu.Buffer.of(rings_of(storm))
  (width, height) = (places.valley_length / texel, places.valley_breadth / texel)
  texture = frame.render_to_texture(width, height, transparent, (edit pass) => {
    pass.fill_with_alpha(:replace, pixel => {
      passage = passage_at(rings.items(), pixel.uv * extent)
      tremor = if is_still { 0 } else { passage.tremor }

      // One channel has too few digits for the whole eras and the fraction together.
      rgba(floor(passage.eras), fract(passage.eras), tremor, passage.spread)
    })
  })

  YearMap { texture, base_year: end_of(storm.settled_era) }
}

pub fn YearMap.of_flash(edit frame: g.Frame, strike: Strike) -> YearMap {
  texture = frame.render_to_texture(1, 1, transparent, (edit _pass) => {})
  YearMap { texture, base_year: end_of(strike.era) }
}

pub fn YearMap.year(self, at: Vec2) -> F32 {
  found = @texture.sample(at / extent)
  @base_year + (found.r + found.g) * era_years
}

// One ring may bring centuries within a few paces. So to ask whether a thing that lies flat needs
// drawing, use this and not the year at one point.
pub fn YearMap.around(self, at: Vec2) -> Period {
  found = @texture.sample(at / extent)
  Passage { eras: found.r + found.g, spread: found.a }.period(@base_year)
}

pub fn YearMap.tremor(self, at: Vec2) -> F32 { @texture.sample(at / extent).b }
