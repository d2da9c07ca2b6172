// Lanes. Wherever people walk they wear a footpath, which widens with each era that it's used, and
// grasses over when it isn't.
import shading { Vec2, abs, random }
import ./calendar { end_of, era_years, start_of }
import ./land { Land, doorstep, hilltop }
import ./land_use { LandUse, Use }
import ./lattice { Lattice }
import ./towns { Town, remoteness }

pub const footpath_width: F32 = 1.6
const road_width: F32 = 5
pub const street_width: F32 = 8

// One link of the lattice, during the era that follows `year`.
pub data Lane { from: Vec2, to: Vec2, year: F32, old_width: F32, new_width: F32 }

// `widths` and `climbs` have an item for each link of the lattice.
pub type Lanes { pub readonly all: List<Lane> = [], widths: List<F32>, climbs: List<F32> }

pub fn Lanes.new(lattice: Lattice, land: Land) -> Lanes {
  heights = lattice.corners.map(corner => land.height(corner))
  Lanes {
    widths: List.filled(lattice.links.size, 0),
    climbs: lattice.links.map(link => abs(heights[link.from] - heights[link.to])),
  }
}

pub fn Lanes.wear(edit self, edit uses: LandUse, lattice: Lattice, towns: [Town], era: Int) {
  claim every past: F32 {
    if past <= start_of(era) { @agrees(old self, past) }
  }

  start = start_of(era)
  wanted = @wanted_widths(uses, lattice, towns, era)
  for k, link in lattice.links {
    old_width = @widths[k]
    new_width = wanted[k].clamp(old_width - 3, old_width + footpath_width)
    @widths[k] = new_width
    (from, to) = (lattice.corners[link.from], lattice.corners[link.to])
    if old_width + new_width > 0 {
      @all.push(Lane { from, to, year: start, old_width, new_width })
    }

    if new_width == 0 { continue }
    for step in 0..=12 {
      uses.take_up(from.mix(to, F32(step) / 12), new_width / 2 + 4, :road)
    }
  }
}

pub fn Lanes.forget_before(edit self, year: F32) {
  claim every later: F32 {
    if later >= year { @agrees(old self, later) }
  }

  @all.retain(lane => lane.year + era_years >= year)
}

// How wide each link's traffic would make it in the end.
fn Lanes.wanted_widths(
  self,
  uses: LandUse,
  lattice: Lattice,
  towns: [Town],
  era: Int,
) -> List<F32> {
  end = end_of(era)
  var wanted = List<F32>(), costs = List<F32>()
  for k, link in lattice.links {
    (from, to) = (lattice.corners[link.from], lattice.corners[link.to])
    blocked = obstacles_between(uses, from, to)
    is_in_town = remoteness(towns, from.mix(to, 0.5), end) < 1 - random(k) * 0.25
    wanted.push(if is_in_town and blocked == 0 and not link.is_diagonal { street_width } else { 0 })

    // People keep to a way that's already worn.
    habit: F32 = if @widths[k] > 0 { 0.5 } else { 1 }
    costs.push(((to - from).length() + @climbs[k] * 300) * habit + F32(blocked) * 45)
  }

  for (from, to, width) in journeys(towns.filter(town => town.is_lived_in_at(era))) {
    for k in lattice.route(lattice.corner_near(from), lattice.corner_near(to), costs) {
      wanted[k] = max(wanted[k], width)
    }
  }

  wanted
}

fn obstacles_between(uses: LandUse, from: Vec2, to: Vec2) -> Int {
  [0, 1, 2, 3, 4].count(step => uses.at(from.mix(to, F32(step) / 4)) != :wild)
}

// Each town has a road out of the valley, and one to the nearest older town. Footpaths lead from
// the porch and the hill to the nearest town of all.
fn journeys(towns: [Town]) -> List<(Vec2, Vec2, F32)> {
  var found = List<(Vec2, Vec2, F32)>()
  for k, town in towns {
    found.push((town.at, town.gateway, road_width))
    if nearest(towns[..k], town.at) is some(older) { found.push((town.at, older, road_width)) }
  }

  for start in [doorstep, hilltop] {
    if nearest(towns, start) is some(town) { found.push((start, town, footpath_width)) }
  }

  found
}

fn nearest(towns: [Town], at: Vec2) -> Vec2? { towns.min_by(town => (town.at - at).length())?.at }

// Whether just such a lane is to be seen in this year.
spec fn Lanes.shows(self, sight: Lane, year: F32) -> Bool {
  sight.year < year <= sight.year + era_years and any lane in @all { identical(lane, sight) }
}

pub spec fn Lanes.agrees(self, other: Lanes, year: F32) -> Bool {
  every sight: Lane { @shows(sight, year) == other.shows(sight, year) }
}
