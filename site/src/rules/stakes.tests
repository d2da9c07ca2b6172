import ../planter { oak_at, town_at }

const nothing = Neighbors { stakes: [], oaks: [], towns: [], own_towns: 0 }

test "each distance is refused up to its last pace, and no further" {
  near = Neighbors {
    stakes: [oak_at(100, 100), town_at(100, 800)],
    oaks: [Place { x: 800, y: 100 }],
    towns: [Place { x: 1300, y: 100 }],
    own_towns: 0,
  }

  (inside, refusal) = each(
    (oak_at(1188, 934), Refusal.garden),
    (town_at(400, 399), Refusal.hilltop),
    (town_at(100, 139), Refusal.taken),
    (oak_at(100, 839), Refusal.taken),
    (town_at(800, 139), Refusal.taken),
    (town_at(100, 949), Refusal.near_town),
    (town_at(1300, 249), Refusal.near_town),
  )
  expect refusal_of(inside, false, near) == refusal
  outside = Stake { ..inside, place: Place { x: inside.place.x, y: inside.place.y + 1 } }
  expect refusal_of(outside, false, near) is none
}

test "of several reasons, the first is given" {
  spots = [porch, hill, Place { x: 800, y: 100 }]
  crowd = Neighbors { stakes: [], oaks: spots, towns: spots, own_towns: 3 }
  stake = town_at(800, 100)
  expect refusal_of(Stake { kind: :town, place: porch }, true, crowd) == :garden
  expect refusal_of(Stake { kind: :town, place: hill }, true, crowd) == :hilltop
  expect refusal_of(stake, true, crowd) == :water
  expect refusal_of(stake, false, crowd) == :taken
  expect refusal_of(stake, false, Neighbors { ..crowd, oaks: [] }) == :near_town
  expect refusal_of(stake, false, Neighbors { ..nothing, own_towns: 3 }) == :enough_towns
  expect refusal_of(oak_at(800, 100), false, Neighbors { ..crowd, oaks: [] }) is none
}

test "a touch reaches a stake up to its last whole pace, and no further" {
  stakes = [oak_at(600, 150), town_at(0, 500)]
  (x, y, expected) = each(
    (600, 150, some(0)),
    (639, 150, some(0)),
    (640, 150, none),
    (628, 178, some(0)),
    (624, 182, none),
    (-39, 500, some(1)),
    (-40, 500, none),
  )
  expect touched(stakes, Spot { x, y }) == expected
  expect touched([], Spot { x, y }) is none
}

// The second is 30.8 paces from the tie's spot, and the others are 30 and 31.
test "of stakes in reach it's the nearest in whole paces, and in a tie the last" {
  (west, east, south) = (oak_at(600, 150), town_at(660, 157), oak_at(630, 181))
  expect touched([west, east, south], Spot { x: 630, y: 150 }) == 1
  expect touched([south, east, west], Spot { x: 630, y: 150 }) == 2
  expect touched([west, east, south], Spot { x: 629, y: 150 }) == 0
}
