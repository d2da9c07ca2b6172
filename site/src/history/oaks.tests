import random
import ../looks { expect_same_look, still_in }
import ../picture/buildings
import ../planter { drawn_place, oak_at }
import ../rules/stakes { Stake }
import ./houses { Building }
import ./land { place_of }
import ./valley { Valley }

// Whether the painter draws anything of a building or its ruin.
fn is_drawn(building: Building, year: F32) -> Bool {
  buildings.quad(building, still_in(year, foot: building.at)).across.x > 0
}

// Where the trees, buildings and ruins of the latest era stand, apart from the viewer's oaks.
fn others_in(valley: Valley) -> List<Vec2> {
  year = end_of(valley.era)
  trees = valley.woods.trees().filter(tree => tree.life.fallen(year) < 1)
  built = valley.houses.buildings().filter(building => is_drawn(building, year))
  trees.map(tree => tree.at) + built.map(building => building.at)
}

fn expect_clearings(valley: Valley) {
  others = others_in(valley)
  for oak in valley.oaks.standing() { expect others.all(at => (at - oak.at()).length() > 20) }
}

test "an oak clears its ground, even in a town, and is gone 800 years after its first flash" {
  set_time_limit(120s)
  var valley = Valley(1)
  stakes = [oak_at(600, 150), oak_at(745, 880)]
  expect others_in(valley).any(at => (at - point_of(stakes[1].place)).length() < 5)
  valley.grow(stakes: stakes)
  while year_of(valley.era) <= 2400 {
    expect valley.oaks.standing().map(oak => oak.place) == stakes.map(stake => stake.place)
    expect_clearings(valley)
    valley.grow()
  }

  expect valley.oaks.all.map(oak => (oak.life.fallen(2400), oak.life.fallen(2450), oak.is_drowned))
    == [(0, 1, false), (0, 1, false)]
}

test "an oak clears away a ruin, which the years before it keep" {
  set_time_limit(120s)
  var valley = Valley(1)
  while valley.houses.buildings().count(building => building.leaves_ruin) < 20 { valley.grow() }
  (before, year) = (copy valley, end_of(valley.era + 1))
  ruins = valley.houses.buildings().filter(ruin => ruin.leaves_ruin and is_drawn(ruin, year))
  valley.grow(stakes: ruins.map(ruin => Stake { kind: :oak, place: place_of(ruin.at) }))
  expect valley.oaks.standing().size > 10
  expect_clearings(valley)
  expect_same_look(valley, before, before.era)
}

fn oaks_around(valley: Valley, at: Vec2) -> Int {
  valley.woods.trees()
    .count(tree => tree.life.goes_on() and tree.species == :oak and (tree.at - at).length() < 110)
}

// No town's fields come near either spot, so the ground around it stays wild.
test "young oaks spread into a grove, which outlives the oak, and then is forgotten" {
  set_time_limit(120s)
  stake = each(oak_at(1450, 600), oak_at(200, 950))
  var valley = Valley(1), counts = List<Int>()
  for era in 0..=30 {
    counts.push(oaks_around(valley, point_of(stake.place)))
    valley.forget_before(era)
    valley.grow(stakes: if era == 0 { [stake] } else { [] })
  }

  // The oak is gone in era 17.
  expect counts[0] < counts[1] < counts[3] < counts[5] < counts[9]
  expect counts[9..=21].all(count => count > 100) and counts[30] < 50
  expect valley.oaks.all.is_empty() and valley.answers.is_empty()
}

test "the river takes one stake at once, and the other's oak an era later" {
  set_time_limit(120s)
  var valley = Valley(1)
  valley.grow(stakes: [oak_at(330, 595), oak_at(1080, 435)])
  expect valley.answers.map(answer => answer.is_lost) == [true, false]
  expect valley.oaks.standing().map(oak => oak.place.x) == [1080]
  valley.grow()
  expect valley.oaks.all.map(oak => (oak.life.fallen(1700), oak.is_drowned)) == [(1, true)]
}

// Whether the latest course or a pond is on a spot, by the circles around their points. It's none
// for a spot on the very bank, where circles can't tell.
fn is_wet(valley: Valley, at: Vec2) -> Bool? {
  year = F32(year_of(valley.era))
  ponds = valley.river.old_beds.filter(bed => bed.half_width_in(year) > 0)
  shores = valley.river.course.map(point => (point - at).length() - 9) + ponds.flat_map(
    bed => [bed.from, bed.to].map(end => (end - at).length() - bed.half_width_in(year))
  )
  nearest = shores.min() else panic("there's always a river")
  if 0 <= nearest < 8 { none } else { nearest < 0 }
}

test "wherever oaks are planted, only water and age fell them, and each keeps its clearing" {
  set_time_limit(10m)
  seed = u32(each(0..6))
  var valley = Valley(seed), rng = random.new(seed), alive = List<(Place, Int)>()
  var drowned = 0, aged = 0
  for era in 1..=30 {
    spots = List
      .filled_by(3, _ => drawn_place(edit rng))
      .filter(place => places.paces_between(place, places.hill) >= 100)
    valley.forget_before(era - 1)
    valley.grow(stakes: spots.map(place => Stake { kind: :oak, place }))
    standing = valley.oaks.standing().map(oak => (oak.place, oak.era))
    candidates = alive + spots.map(place => (place, era))
    for (place, first) in candidates {
      is_in_water = is_wet(valley, point_of(place)) else continue
      expect standing.has((place, first)) == (not is_in_water and era - first < 16)
      if is_in_water { drowned += 1 } else if era - first == 16 { aged += 1 }
    }

    expect standing.all(oak => candidates.has(oak))
    expect_clearings(valley)
    alive = standing
  }

  expect drowned > 5 and aged > 5
}
