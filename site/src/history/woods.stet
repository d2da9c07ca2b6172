// The woods, which creep about the valley as the centuries pass, and take back any ground that's
// left alone.
import random { Rng }
import shading { Rgb, Vec2, noise, smoothstep, srgb, vec2 }
import ./calendar { start_of }
import ./chance { between, jitter }
import ./land { Land, extent, hilltop }
import ./land_use { LandUse }
import ./life { Life, falling_years }
import ./oaks { Oaks }
import ../rules/places

const spacing = 16

pub table Species | leaves: u32 | height: F32 {
  oak             | 0x4c9463    | 24
  pine            | 0x2b7870    | 31
  poplar          | 0x9db85c    | 31
  birch           | 0xdcae4c    | 22
  beech           | 0xc26a42    | 25
  cherry          | 0xe29cb4    | 20
}

pub data Tree { at: Vec2, life: Life, species: Species, height: F32, leaves: Rgb }

// A spot with room for one tree.
type Site { at: Vec2, altitude: F32, tree: Tree? = none }

pub type Woods { sites: List<Site>, felled: List<Tree> = [] }

pub fn Woods.new(edit rng: Rng, land: Land) -> Woods {
  var sites = List<Site>()
  for y in 0..places.valley_breadth + spacing by spacing {
    for x in 0..=places.valley_length by spacing {
      at = vec2(F32(x), F32(y)) + jitter(edit rng, 7)

      // Nothing grows where the lightning keeps striking.
      if (at - hilltop).length() > 75 { sites.push(Site { at, altitude: land.height(at) }) }
    }
  }

  Woods { sites }
}

// Every tree that's remembered, living or not.
pub fn Woods.trees(self) -> List<Tree> {
  claim every sight: Tree {
    every year: F32 {
      @shows(sight, year) == any tree in result { tree.is_seen_as(sight, year) }
    }
  }

  @felled + @sites.filter_map(site => site.tree)
}

pub fn Woods.grow(edit self, edit rng: Rng, land: Land, uses: LandUse, planted: Oaks, era: Int) {
  claim every past: F32 {
    if past <= start_of(era) { @agrees(old self, past) }
  }

  start = start_of(era)
  for edit site in @sites {
    invariant every past: F32 {
      if past <= start { @agrees(old self, past) }
    }

    is_wild = uses.at(site.at) == :wild
    seeding = planted.seeding(site.at, start)
    vigor = max(vigor_at(site, land, start), seeding)
    if edit site.tree is some(tree) {
      if is_wild and start - tree.life.born < between(edit rng, 60, 260 + vigor * 900) { continue }
      tree.life.end(edit rng, start)
      @felled.push(tree)
      site.tree = none
    }

    if is_wild and between(edit rng, 0, 1) < vigor * 0.7 + 0.004 {
      site.tree = sapling(edit rng, site, land, seeding > 0, start)
    }
  }
}

pub fn Woods.forget_before(edit self, year: F32) {
  claim every later: F32 {
    if later >= year { @agrees(old self, later) }
  }

  @felled.retain(tree => not tree.life.is_gone(year, falling_years))
}

// How well trees do here, from 0 to 1. Two patterns slide across each other, so woods change shape.
fn vigor_at(site: Site, land: Land, year: F32) -> F32 {
  broad = noise(land.origin + site.at / 210 + vec2(year / 520, 0))
  fine = noise(land.origin + site.at / 85 - vec2(0, year / 340))
  smoothstep(0.58, 0.66, broad * 0.65 + fine * 0.35 + min(site.altitude, 0.5) * 0.12)
}

fn sapling(edit rng: Rng, site: Site, land: Land, is_acorn: Bool, year: F32) -> Tree {
  grove = noise(land.origin + site.at / 230 + vec2(40, year / 600)) + between(edit rng, -0.07, 0.07)
  harshness = site.altitude + land.cold(year) * 0.6 + between(edit rng, -0.12, 0.12)
  species = if is_acorn { Species.oak } else { species_for(grove, harshness) }
  leaves = if is_acorn { srgb(species.leaves).mix(oaks.leaves, 0.4) } else { srgb(species.leaves) }
  Tree {
    // The river runs on past the valley's ends, where no map of uses would keep a tree out of it.
    at: vec2(site.at.x.clamp(0, extent.x), site.at.y),
    life: Life.beginning(edit rng, year),
    species,
    height: species.height * between(edit rng, 0.8, 1.25),
    leaves: leaves * between(edit rng, 0.7, 1.1),
  }
}

fn species_for(grove: F32, harshness: F32) -> Species {
  if harshness > 0.62 { return :pine }
  if harshness < -0.03 { return :poplar }
  if grove < 0.15 { return :cherry }
  if grove < 0.6 { return :oak }
  if grove < 0.76 { :birch } else { :beech }
}

spec fn Tree.is_seen_as(self, sight: Tree, year: F32) -> Bool {
  identical(sight, Tree { ..self, life: @life.as_of(year) })
    and sight.life.is_there(year, falling_years)
}

// Whether just such a tree is to be seen in this year.
pub spec fn Woods.shows(self, sight: Tree, year: F32) -> Bool {
  (any tree in @felled { tree.is_seen_as(sight, year) })
    or any site in @sites { site.tree is some(tree) and tree.is_seen_as(sight, year) }
}

pub spec fn Woods.agrees(self, other: Woods, year: F32) -> Bool {
  every sight: Tree { @shows(sight, year) == other.shows(sight, year) }
}
