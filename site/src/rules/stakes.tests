import ../planter { oak_at, town_at }

const nothing = Neighbors { stakes: [], oaks: [], towns: [], own_towns: 0 }

test "each distance is refused up to its last pace, and no further" {
  near = Neighbors {
    stakes: [oak_at(100, 100), town_at(100, 800)],
    oaks: [Place { x: 800, y: 100 }],
    towns: [Place { x: 1300, y: 100 }],
    own_towns: 0,
  }

  (inside, refusal) = each(
    (oak_at(1188, 934), Refusal.garden),
    (town_at(400, 399), Refusal.hilltop),
    (town_at(100, 139), Refusal.taken),
    (oak_at(100, 839), Refusal.taken),
    (town_at(800, 139), Refusal.taken),
    (town_at(100, 949), Refusal.near_town),
    (town_at(1300, 249), Refusal.near_town),
  )
  expect refusal_of(inside, false, near) == refusal
  outside = Stake { ..inside, place: Place { x: inside.place.x, y: inside.place.y + 1 } }
  expect refusal_of(outside, false, near) is none
}

test "of several reasons, the first is given" {
  spots = [porch, hill, Place { x: 800, y: 100 }]
  crowd = Neighbors { stakes: [], oaks: spots, towns: spots, own_towns: 3 }
  stake = town_at(800, 100)
  expect refusal_of(Stake { kind: :town, place: porch }, true, crowd) == :garden
  expect refusal_of(Stake { kind: :town, place: hill }, true, crowd) == :hilltop
  expect refusal_of(stake, true, crowd) == :water
  expect refusal_of(stake, false, crowd) == :taken
  expect refusal_of(stake, false, Neighbors { ..crowd, oaks: [] }) == :near_town
  expect refusal_of(stake, false, Neighbors { ..nothing, own_towns: 3 }) == :enough_towns
  expect refusal_of(oak_at(800, 100), false, Neighbors { ..crowd, oaks: [] }) is none
}
