import ../planter { drawn_place, town_at }
import ../rules/places { paces_between, porch }
import ./calendar { end_of, start_of }
import ./chance { jitter }
import ./land { place_of, point_of }
import ./valley { Valley }

// The houses that are whole in the latest era, and within so many paces of a spot.
fn houses_near(valley: Valley, at: Vec2, paces: F32) -> Int {
  year = end_of(valley.era)
  valley.houses.buildings().count(house => {
    house.life.goes_on() and house.life.grown(year, 15) == 1 and (house.at - at).length() < paces
  })
}

test "wherever a town is staked, its first flash has a house there, unless it's under water" {
  set_time_limit(10m)
  seed = u32(each(0..6))
  var valley = Valley(seed), rng = random.new(seed), founded = 0
  for _ in 0..15 {
    for place in List.filled_by(4, _ => drawn_place(edit rng)) {
      if paces_between(place, porch) < 200 { continue }
      var staked = copy valley
      staked.grow(stakes: [town_at(place.x, place.y)])
      yours = staked.towns.filter(town => town.is_yours).map(town => town.at)
      if staked.answers[0].is_lost {
        expect yours.is_empty()
      } else {
        expect yours == [point_of(place)] and houses_near(staked, yours[0], 50) > 0
        founded += 1
      }
    }

    valley.grow()
  }

  expect founded > 35
}

test "your town has roads, fields, a prime and ruins" {
  set_time_limit(120s)
  var valley = Valley(1), sizes = List<Int>()
  valley.grow(stakes: [town_at(1450, 600)])
  town = copy (valley.towns.first_where(town => town.is_yours) else panic("it's on dry land"))
  while town.is_lived_in_at(valley.era) {
    sizes.push(houses_near(valley, town.at, 100))
    expect valley.lanes.all.any(lane => lane.new_width > 0 and (lane.to - town.at).length() < 90)
    expect valley.fields.all().any(
      field => field.life.goes_on()
        and (field.plot.middle() - town.at).length() < town.greatest_radius * 2
    )
    valley.forget_before(valley.era)
    valley.grow()
  }

  expect 13 <= sizes.size <= 23
  expect sizes.any(size => size > 3 * max(sizes[0], sizes[sizes.size - 1]))
  expect valley.houses.buildings()
    .any(ruin => ruin.leaves_ruin and (ruin.at - town.at).length() < 50)
}

test "towns that are founded together have different names, even if they draw the same one" {
  var towns = List<Town>()
  for _ in 0..4 {
    var rng = random.new(1)
    found(edit towns, edit rng, extent / 2, 1, is_yours: true)
  }

  expect Set.of(towns.map(town => town.name)).size == 4
}

test "settlers don't build on a town of yours that's new in their flash" {
  set_time_limit(120s)
  (seed, stake, name) = each(
    (7, town_at(915, 115), "Sallowmere"),
    (2, town_at(177, 344), "Rainley"),
    (20, town_at(858, 129), "Kingsmere"),
  )
  var valley = Valley(u32(seed))
  valley.grow(stakes: [stake])
  yours = copy (valley.towns.first_where(town => town.is_yours) else panic("it's on dry land"))
  expect yours.name == name
  while yours.is_lived_in_at(valley.era) {
    living = valley.towns_at(valley.era)
    expect living.filter(town => (town.at - yours.at).length() < 150) == [yours]
    valley.grow()
  }
}

fn settled_in_latest(valley: Valley) -> List<Town> {
  valley.towns.filter(town => not town.is_yours and town.founded > start_of(valley.era))
}

// A stake changes the valley's luck, but not by its place. So a first try shows where settlers
// will want to go, and the town is then staked near there.
test "settlers still come, but keep 150 paces from your town, however much they want its ground" {
  set_time_limit(10m)
  seed = u32(each(0..3))
  var valley = Valley(seed), rng = random.new(seed), contested = 0
  for _ in 0..25 {
    var tried = copy valley, staked = copy valley
    valley.grow()
    tried.grow(stakes: [town_at(800, 0)])
    wanted = settled_in_latest(tried).first() else continue
    place = place_of(wanted.at + jitter(edit rng, 120))
    staked.grow(stakes: [town_at(place.x, place.y)])
    if staked.answers[0].is_lost { continue }
    settled = settled_in_latest(staked)
    expect settled.size == 1 and (settled[0].at - point_of(place)).length() >= 150
    contested += 1
  }

  expect contested >= 3
}
