import random
import ./looks { expect_same_look }
import ./planter { drawn_place, oak_at, town_at }
import ./rules/stakes { Kind }

test "left alone, the storm strikes its hill" {
  var world = World(1)
  for _ in 0..200 { _ = world.step(100) }
  expect world.storm.strikes.map(strike => (strike.place, strike.time))
    == [(hill, 3000), (hill, 20_000)]
}

test "touches that come at once strike in turn" {
  var world = World(1)
  for x in 1..=3 { world.call_bolt(Place { x, y: 0 }) }
  for _ in 0..50 { _ = world.step(100) }
  expect world.storm.strikes.map(strike => (strike.place.x, strike.time))
    == [(1, 100), (2, 500), (3, 900)]
}

test "thunder that was overtaken is heard as an echo" {
  var world = World(1), heard = List<Rumble>()
  world.call_bolt(hill)
  world.call_bolt(porch)
  for _ in 0..100 { heard.append(world.step(100)) }
  expect heard == [Rumble { paces: 0, is_echo: false }, Rumble { paces: 900, is_echo: true }]
}

// The second bolt falls 400 ms after the first, whose thunder takes 1,000 ms to come.
test "which rumble is the echo doesn't depend on where the frames fall" {
  (paces, expected) = each(
    (59, [(59, false), (100, true)]),
    (60, [(60, false), (100, true)]),
    (61, [(61, false), (100, false)]),
  )
  frame_ms = each(1, 16, 500)
  var world = World(1), heard = List<Rumble>()
  world.call_bolt(Place { x: porch.x - 100, y: porch.y })
  world.call_bolt(Place { x: porch.x + paces, y: porch.y })
  _ = world.step(0)
  _ = world.step(400)
  while world.storm.now < 2000 { heard.append(world.step(frame_ms)) }
  expect heard.map(rumble => (rumble.paces, rumble.is_echo)).sorted() == expected
}

test "under a rain of bolts, the far corner gets each era just as its flash showed it" {
  set_time_limit(10m)
  far_corner = Place { x: 1600, y: 1000 }
  var world = World(1), delivered = List<Int>()
  var flashes: List<Valley> = [world.valley]
  while world.storm.now < 42_000 {
    if world.storm.now < 22_000 { world.call_bolt(Place { x: 0, y: 0 }) }
    _ = world.step(400)
    if world.valley.era == flashes.size { flashes.push(world.valley) }
    era = world.storm.era_at(far_corner)
    expect_same_look(world.valley, flashes[era], era)
    if delivered.last() != era { delivered.push(era) }
  }

  expect delivered == List.filled_by(56, era => era)
}

test "no more than six touches wait their turn" {
  var world = World(1)
  for x in 1..=8 { world.call_bolt(Place { x, y: 0 }) }
  for _ in 0..50 { _ = world.step(100) }
  expect world.storm.strikes.map(strike => strike.place.x) == [1, 2, 3, 4, 5, 6]
}

fn run_until(edit world: World, ms: Int) {
  while world.storm.now < ms { _ = world.step(100) }
}

fn strike_now(edit world: World, place: Place) {
  world.call_bolt(place)
  _ = world.step(400)
}

test "a stake belongs to the next bolt, even one that was called before it was set" {
  var world = World(1)
  for _ in 0..3 { world.call_bolt(hill) }
  run_until(edit world, 200)
  expect world.set_stake(oak_at(600, 150)) is none
  run_until(edit world, 2900)
  expect world.valley.answers.map(answer => (answer.stake, answer.era)) == [(oak_at(600, 150), 2)]

  // Its bolt fell at 500 ms, and 250 paces away.
  run_until(edit world, 3000)
  expect world.flags() == [oak_at(600, 150)]
  _ = world.step(1)
  expect world.flags() == []
}

// The river comes to this spot in 1650, and the hill's thunder takes three seconds to bring that.
test "water is judged by the spot's own year, and not by the flash's or the porch's" {
  var world = World(1)
  run_until(edit world, 5900)
  var early = copy world
  expect early.set_stake(oak_at(330, 595)) is none
  run_until(edit world, 6100)
  expect world.set_stake(oak_at(330, 595)) == :water
}

test "a pond is water" {
  var world = World(1)
  run_until(edit world, 19_000)
  pond =
    world.valley.river.old_beds.max_by(bed => bed.half_width_in(1650)) else panic("it has beds")
  expect world.valley.river.course.all(at => (at - pond.from).length() > 15)
  expect world.set_stake(Stake { kind: :oak, place: place_of(pond.from) }) == :water
}

test "the limits count stakes, and what's alive in the latest flash" {
  set_time_limit(120s)
  var world = World(1)
  for k in 0..11 { expect world.set_stake(oak_at(600 + k * 40, 20)) is none }
  for stake in [oak_at(1080, 435), town_at(1450, 600), town_at(100, 100)] {
    expect world.set_stake(stake) is none
  }

  expect world.set_stake(oak_at(20, 980)) == :enough_oaks
  strike_now(edit world, hill)
  expect world.set_stake(oak_at(20, 980)) == :enough_oaks
  expect world.set_stake(oak_at(600, 59)) == :taken
  expect world.set_stake(town_at(1450, 749)) == :near_town
  expect world.set_stake(town_at(1400, 980)) is none
  expect world.set_stake(town_at(20, 980)) == :enough_towns

  // This flash shows that the river has one oak, long before its thunder gets there.
  strike_now(edit world, hill)
  expect world.set_stake(oak_at(20, 980)) is none
  expect world.set_stake(oak_at(100, 980)) == :enough_oaks

  // No town lasts for 1,200 years.
  for _ in 0..24 { strike_now(edit world, hill) }
  expect world.neighbors().own_towns == 0 and world.neighbors().oaks == []
}

test "the same stakes give the same history, in any order, however the bolts fall" {
  set_time_limit(10m)
  stakes = [oak_at(600, 150), town_at(1450, 600)] + each(List<Stake>(), [town_at(100, 100)])
  var slow = World(1), quick = World(1), unstaked = Valley(1), rng = random.new(1)
  for stake in stakes { expect slow.set_stake(stake) is none }
  for stake in stakes.reversed() { expect quick.set_stake(stake) is none }
  for era in 1..=20 {
    run_until(edit slow, era * 17_000 - 14_000)
    strike_now(edit quick, Place { x: rng.below(1601), y: rng.below(1001) })
    unstaked.grow()
    expect slow.valley.era == era and quick.valley.era == era
    expect_same_look(slow.valley, quick.valley, era)
    expect quick.valley.river == unstaked.river
  }
}

fn expect_within_limits(valley: Valley) {
  standing = valley.oaks.standing()
  living = valley.towns_at(valley.era)
  expect standing.size <= 12 and living.count(town => town.is_yours) <= 3
  expect Set.of(living.map(town => town.name)).size == living.size
  for k, oak in standing {
    expect standing[..k].all(other => (other.at() - oak.at()).length() >= 40)
  }
}

// `plain` is given the same stakes, and forgets nothing. `unstaked` is given none.
test "staking all that's allowed changes no year that was shown, no river, and no flag too soon" {
  set_time_limit(10m)
  seed = u32(each(0..3))
  var world = World(seed), plain = Valley(seed), unstaked = Valley(seed), rng = random.new(seed)
  var flashes: List<Valley> = [world.valley]
  var set = List<(Stake, Int)>()
  for era in 1..=45 {
    for _ in 0..8 {
      stake = Stake {
        kind: if rng.chance(0.7) { :oak } else { :town },
        place: drawn_place(edit rng),
      }

      if world.set_stake(stake) is none { set.push((stake, era)) }
    }

    plain.grow(stakes: world.stakes.sorted_by(stake => (stake.place.x, stake.place.y)))
    unstaked.grow()
    strike_now(edit world, drawn_place(edit rng))
    flashes.push(world.valley)
    expect_same_look(world.valley, plain, era)
    expect plain.river == unstaked.river
    expect_within_limits(world.valley)

    _ = world.step(rng.below(2000))
    oldest = world.storm.settled_era
    expect_same_look(world.valley, flashes[oldest], oldest)
    unanswered = set.filter(((stake, its_era)) => world.storm.era_at(stake.place) < its_era)
    expect world.flags().size == unanswered.size
    expect unanswered.all(((stake, _)) => world.flags().has(stake))
  }

  expect plain.answers.size == set.size and set.size > 40
}

test "a stake that's pulled up frees its ground and its place in the limit" {
  var world = World(1)
  for k in 0..12 { expect world.set_stake(oak_at(600 + k * 40, 20)) is none }
  expect world.set_stake(oak_at(640, 20)) == :taken
  expect world.set_stake(oak_at(20, 980)) == :enough_oaks
  expect world.pull_up(Spot { x: 640, y: 20 }) and not world.pull_up(Spot { x: 640, y: 20 })
  expect world.flags().size == 11 and not world.flags().has(oak_at(640, 20))
  expect world.set_stake(oak_at(640, 20)) is none
  expect world.set_stake(oak_at(20, 980)) == :enough_oaks
}

test "a stake can be pulled up until its bolt falls, and not after, though its flag stands" {
  var world = World(1)
  expect world.set_stake(oak_at(600, 150)) is none
  _ = world.step(2999)
  var in_time = copy world
  expect in_time.pull_up(Spot { x: 600, y: 150 })
  _ = world.step(1)
  expect not world.pull_up(Spot { x: 600, y: 150 }) and world.flags() == [oak_at(600, 150)]

  // Nor does that flag shield a stake that's further off.
  expect world.set_stake(oak_at(660, 150)) is none
  expect world.pull_up(Spot { x: 625, y: 150 }) and world.flags() == [oak_at(600, 150)]
}

test "a bolt that was already called still falls, and passes over a stake that's pulled up" {
  var world = World(1)
  for _ in 0..2 { world.call_bolt(hill) }
  run_until(edit world, 200)
  expect world.set_stake(oak_at(600, 150)) is none and world.pull_up(Spot { x: 600, y: 150 })
  run_until(edit world, 1000)
  expect world.storm.strikes.map(strike => strike.time) == [100, 500] and world.valley.answers == []
}

// `careful` is only given the stakes that are left when each bolt falls.
test "whatever is set and pulled up, the world is as if only the rest had been set" {
  set_time_limit(10m)
  seed = u32(each(0..3))
  var world = World(seed), careful = World(seed), rng = random.new(seed), pulled = 0
  for _ in 0..20 {
    var left = List<Stake>()
    for _ in 0..8 {
      kind: Kind = if rng.chance(0.6) { :oak } else { :town }
      stake = Stake { kind, place: drawn_place(edit rng) }
      if world.set_stake(stake) is none { left.push(stake) }
      if left.is_empty() or rng.chance(0.6) { continue }
      slip = left.remove(rng.below(left.size))
      expect world.pull_up(Spot { x: slip.place.x + rng.below(39) - 19, y: slip.place.y })
      pulled += 1
    }

    for stake in left { expect careful.set_stake(stake) is none }
    (bolt, ms) = (drawn_place(edit rng), rng.below(2000))
    strike_now(edit world, bolt)
    strike_now(edit careful, bolt)
    expect world.step(ms) == careful.step(ms)
    expect world.valley.answers == careful.valley.answers and world.flags() == careful.flags()
    expect world.storm == careful.storm and world.bulletin == careful.bulletin
    expect_same_look(world.valley, careful.valley, world.valley.era)
  }

  expect pulled > 20 and world.valley.answers.size > 5
}
