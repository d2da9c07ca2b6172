// The buildings of the towns. They're rebuilt as fashions change, and left as ruins when their town
// shrinks away from them.
import random { Rng }
import shading { Vec2, floor, saturate, vec2 }
import ./ages { Age, Design }
import ./calendar { end_of, start_of }
import ./chance { between, jitter }
import ./land { hilltop, is_in_valley }
import ./land_use { LandUse }
import ./lattice { Lattice }
import ./life { Life, falling_years, not_yet }
import ./towns { Town, remoteness }

pub const ruin_years: F32 = 260

// `scale` is the height of one storey, in paces. `cleared` is when its ruin was carted away.
pub data Building {
  at: Vec2,
  life: Life,
  design: Design,
  scale: F32 = 9,
  leaves_ruin: Bool = false,
  cleared: F32 = not_yet,
}

// For how many years there's something left of it, once it begins to fall.
pub fn Building.lingers(self) -> F32 {
  if @leaves_ruin { ruin_years } else { falling_years }
}

// A spot with room for one building. Those with more `appeal` are built on first.
type Lot { at: Vec2, appeal: F32, building: Building? = none }

// Each age puts up a `tower` on the storm's hill.
pub type Houses {
  lots: List<Lot>,
  tower: Building? = none,
  fallen: List<Building> = [],
  age: Int = -1,
}
  claim every lot in @lots { lot.is_sound() }

pub fn Houses.new(edit rng: Rng, lattice: Lattice) -> Houses {
  var lots = List<Lot>()
  for plot in lattice.plots {
    for uv in [vec2(0.29, 0.4), vec2(0.71, 0.4), vec2(0.29, 0.78), vec2(0.71, 0.78)] {
      lots.push(Lot { at: plot.point(uv) + jitter(edit rng, 2), appeal: between(edit rng, 0, 1) })
    }
  }

  Houses { lots: lots.filter(lot => is_in_valley(lot.at)) }
}

// Every building that's remembered, standing or not.
pub fn Houses.buildings(self) -> List<Building> {
  claim every sight: Building {
    every year: F32 {
      @shows(sight, year) == any building in result { building.is_seen_as(sight, year) }
    }
  }

  var all = @fallen + @lots.filter_map(lot => lot.building)
  if @tower is some(tower) { all.push(tower) }
  all
}

pub fn Houses.build(
  edit self,
  edit rng: Rng,
  edit uses: LandUse,
  towns: [Town],
  age: Age,
  era: Int,
) {
  claim every past: F32 {
    if past <= start_of(era) { @agrees(old self, past) }
  }

  (start, end) = (start_of(era), end_of(era))
  first_lots = @first_lots(uses, towns, era)
  for edit lot in @lots {
    invariant every other in @lots { other.is_sound() }
    invariant every past: F32 {
      if past <= start { @agrees(old self, past) }
    }

    distance = remoteness(towns, lot.at, end)
    is_free = uses.at(lot.at) == :wild
    is_wanted = is_free and (distance < lot.reach() or first_lots.has(lot.at))
    if edit lot.building is some(building) {
      is_replaced = rng.chance(if building.design.style == age.style { 0.08 } else { 0.5 })
      if is_replaced or not is_wanted {
        building.life.end(edit rng, start)
        building.leaves_ruin = is_free and not is_wanted
        @fallen.push(building)
        lot.building = none
      }
    }

    if not is_wanted { continue }
    if lot.building is none { lot.building = house(edit rng, lot, distance, age, start) }
    uses.take_up(lot.at, 13, :built)
  }

  if age.number != @age { @raise_tower(edit rng, age, era) }
}

// A town of yours begins with a house on the nearest free lot, however little room it has.
fn Houses.first_lots(self, uses: LandUse, towns: [Town], era: Int) -> List<Vec2> {
  towns
    .filter(town => town.is_yours and not town.is_lived_in_at(era - 1) and town.is_lived_in_at(era))
    .filter_map(town => {
      @lots.filter(lot => uses.at(lot.at) == :wild).min_by(lot => (lot.at - town.at).length())?.at
    })
}

// Carts away the ruins in a circle, early in an era.
pub fn Houses.clear_ruins(edit self, center: Vec2, radius: F32, era: Int) {
  claim every past: F32 {
    if past <= start_of(era) { @agrees(old self, past) }
  }

  for edit building in @fallen {
    if building.cleared == not_yet and (building.at - center).length() <= radius {
      building.cleared = start_of(era) + 1
    }
  }
}

pub fn Houses.forget_before(edit self, year: F32) {
  claim every later: F32 {
    if later >= year { @agrees(old self, later) }
  }

  @fallen.retain(building => not building.life.is_gone(year, building.lingers()))
}

// How many radii from a town a lot may be, and still be built on. The best few are outlying farms.
fn Lot.reach(self) -> F32 {
  if @appeal > 0.975 { 2.3 } else { 0.55 + @appeal * 0.55 }
}

// Buildings are tallest in the middle of a town, where a few have spires.
fn house(edit rng: Rng, lot: Lot, distance: F32, age: Age, year: F32) -> Building {
  storeys = floor(1 + age.style.storeys * saturate(1 - distance) * between(edit rng, 0.4, 1))
  design = if distance < 0.4 and lot.appeal > 0.85 {
    age.spire(edit rng, storeys + 2)
  } else {
    age.design(edit rng, if rng.chance(0.8) { 2 } else { 1 }, storeys)
  }

  Building { at: lot.at, life: Life.beginning(edit rng, year), design }
}

fn Houses.raise_tower(edit self, edit rng: Rng, age: Age, era: Int) {
  claim every past: F32 {
    if past <= start_of(era) { @agrees(old self, past) }
  }

  if edit @tower is some(tower) {
    tower.life.end(edit rng, start_of(era))
    @fallen.push(tower)
  }

  design = age.spire(edit rng, min(age.style.storeys + 1, 4))
  @tower = Building {
    at: hilltop,
    life: Life.beginning(edit rng, start_of(era)),
    design,
    scale: 13,
  }

  @age = age.number
}

// What has begun to fall is no longer on its lot.
spec fn Lot.is_sound(self) -> Bool {
  if @building is some(building) {
    building.life.goes_on() and not building.leaves_ruin
  } else {
    true
  }
}

// Nobody can see whether a building will leave a ruin until it falls, or that a ruin will be
// cleared.
pub spec fn Building.is_seen_as(self, sight: Building, year: F32) -> Bool {
  leaves_ruin = @leaves_ruin and @life.falls < year
  cleared = if @cleared < year { @cleared } else { not_yet }
  identical(sight, Building { ..self, life: @life.as_of(year), leaves_ruin, cleared })
    and sight.life.is_there(year, sight.lingers())
}

// Whether just such a building, or its ruin, is to be seen in this year.
pub spec fn Houses.shows(self, sight: Building, year: F32) -> Bool {
  (any building in @fallen { building.is_seen_as(sight, year) })
    or (@tower is some(tower) and tower.is_seen_as(sight, year))
    or any lot in @lots {
      lot.building is some(building) and building.is_seen_as(sight, year)
    }
}

pub spec fn Houses.agrees(self, other: Houses, year: F32) -> Bool {
  every sight: Building { @shows(sight, year) == other.shows(sight, year) }
}
