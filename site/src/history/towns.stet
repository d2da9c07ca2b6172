// Towns, each of which is founded, grows for some centuries, and dwindles away.
import random { Rng }
import shading { Vec2, abs, smoothstep, vec2 }
import ../rules/places { paces_between }
import ../rules/stakes { between_towns }
import ./calendar { end_of, start_of }
import ./chance { between }
import ./land { doorstep, extent, floor_y, hilltop, place_of }
import ./lattice { Lattice }

const name_starts = [
  "Ash", "Alder", "Bram", "Cold", "Crow", "Elder", "Fen", "Hart", "Hazel", "Heron", "Kings", "Lark",
  "Mill", "Nettle", "Otter", "Rain", "Rush", "Sallow", "Stan", "Thorn", "Wick", "Wren", "Yarrow",
]

const name_ends = [
  "bourne", "bury", "combe", "cote", "field", "ford", "ham", "holt", "ley", "mere", "stead",
  "worth",
]

// The settlers' middle is rounded to a place before it's measured, which can make it seem up to a
// pace further off than it is.
const rounding_slack = 1

// `gateway` is where its road leaves the valley. It `is_yours` if it grew from a stake.
pub data Town {
  name: Text,
  at: Vec2,
  gateway: Vec2,
  founded: F32,
  span: F32,
  greatest_radius: F32,
  is_yours: Bool,
}

// How far it is through its life, from 0 to 1.
pub fn Town.progress(self, year: F32) -> F32 { (year - @founded) / @span }

pub fn Town.is_lived_in(self, year: F32) -> Bool { 0 < @progress(year) < 1 }

// Whether it's lived in at this era's flash.
pub fn Town.is_lived_in_at(self, era: Int) -> Bool { @is_lived_in(end_of(era)) }

// Whether it's lived in, or about to be.
fn Town.holds_name(self, year: F32) -> Bool { @progress(year) < 1 }

pub fn Town.radius(self, year: F32) -> F32 {
  if not @is_lived_in(year) { return 0 }
  prime = smoothstep(-0.05, 0.6, @progress(year)) * smoothstep(1, 0.72, @progress(year))
  36 + (@greatest_radius - 36) * prime
}

// How far a point is from a town, in that town's radii. Below 1, it's in the town.
pub fn remoteness(towns: [Town], at: Vec2, year: F32) -> F32 {
  var least: F32 = 99
  for town in towns {
    if town.is_lived_in(year) {
      least = min(least, (at - town.at).length() / town.radius(year))
    }
  }

  least
}

// Settlers are likelier to come to an empty valley, and always look for a site when no town is
// young.
pub fn settle(edit towns: List<Town>, edit rng: Rng, lattice: Lattice, era: Int) {
  claim towns.size >= (old towns).size and identical(towns[..(old towns).size], (old towns)[..])

  // A new town never takes the name of one that's still lived in.
  claim every town in towns[(old towns).size..] {
    every other in old towns {
      if other.is_lived_in_at(era - 1) { town.name != other.name }
    }
  }

  // It keeps its distance from each town of yours that's in its first flash.
  claim every town in towns[(old towns).size..] {
    not town.is_yours and not crowds_yours(town.at, old towns, end_of(era))
  }

  is_needed = not towns.any(town => town.progress(start_of(era)) < 0.3)
  room = max(4 - towns.count(town => town.is_lived_in_at(era - 1)), 0)
  if not (is_needed or rng.chance(F64(room) * 0.2)) { return }

  sites = List.filled_by(7, _ => vec2(between(edit rng, 150, 1450), between(edit rng, 130, 870)))
  clear = sites.filter(site => not crowds_yours(middle_for(site, lattice), towns, end_of(era)))
  best = clear.max_by(site => appeal(site, towns, start_of(era))) else return
  found(edit towns, edit rng, middle_for(best, lattice), era, is_yours: false)
}

fn middle_for(site: Vec2, lattice: Lattice) -> Vec2 { lattice.corners[lattice.corner_near(site)] }

// Whether settlers who built here would be too near a town of yours that's lived in this year.
fn crowds_yours(middle: Vec2, towns: [Town], year: F32) -> Bool {
  towns.any(town => {
    town.is_yours
      and town.is_lived_in(year)
      and paces_between(place_of(middle), place_of(town.at)) < between_towns + rounding_slack
  })
}

// Founds a town early in an era.
pub fn found(edit towns: List<Town>, edit rng: Rng, at: Vec2, era: Int, is_yours: Bool) {
  claim towns.size == (old towns).size + 1 and identical(towns[..towns.size - 1], (old towns)[..])
  claim towns.last() is some(town) and identical(town.at, at) and town.is_yours == is_yours

  // A new town never takes the name of one that's still lived in, or that's founded along with it.
  claim every town in towns[(old towns).size..] {
    every other in old towns {
      if other.progress(start_of(era)) < 1 { town.name != other.name }
    }
  }

  name = new_name(edit rng, towns, start_of(era))
  towns.push(Town {
    name,
    at,
    gateway: vec2(
      at.x + between(edit rng, -400, 400),
      if at.y < floor_y(at.x) { -60 } else { extent.y + 60 },
    ),
    founded: start_of(era) + 10,
    span: between(edit rng, 650, 1150),
    greatest_radius: between(edit rng, 85, 200),
    is_yours,
  })
}

// If a name is taken, the settlers try the next one that ends the same way.
fn new_name(edit rng: Rng, towns: [Town], year: F32) -> Text {
  (start, end) = (rng.below(name_starts.size), rng.below(name_ends.size))
  for k in 0..name_starts.size {
    name = name_starts[(start + k) % name_starts.size] + name_ends[end]
    if not towns.any(town => town.holds_name(year) and town.name == name) { return name }
  }

  panic("there are more names than living towns")
}

// Settlers want elbow room, and to be near the river but not in its way.
fn appeal(site: Vec2, towns: [Town], year: F32) -> F32 {
  var room = min((site - doorstep).length() - 80, (site - hilltop).length() * 1.3)
  for town in towns {
    if town.is_lived_in(year) { room = min(room, (site - town.at).length()) }
  }

  min(room, 380) - abs(abs(site.y - floor_y(site.x)) - 290) * 0.9
}
