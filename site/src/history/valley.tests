import random
import shading { Vec2 }
import ../looks { expect_same_look }
import ../planter { drawn_place }
import ./life { Life }

fn lives_in(valley: Valley) -> List<(Life, Vec2)> {
  valley.woods.trees().map(tree => (tree.life, tree.at))
    + valley.houses.buildings().map(building => (building.life, building.at))
    + valley.homestead.rooms.map(room => (room.building.life, doorstep))
    + valley.homestead.pears.map(life => (life, doorstep))
    + valley.fields.all().map(field => (field.life, field.plot.middle()))
}

// `expect_same_look` sees the river and the lanes only as an era ends, and a ring's wake shows the
// years on the way.
test "writing later eras changes no earlier step of the river or the lanes" {
  set_time_limit(120s)
  var valley = Valley(each(1, 2))
  for _ in 0..12 {
    shown = copy valley
    year = end_of(shown.era)
    valley.grow()
    valley.grow()
    expect valley.river.reaches.filter(reach => reach.year < year) == shown.river.reaches
    expect valley.river.old_beds.filter(bed => bed.year < year) == shown.river.old_beds
    expect valley.lanes.all.filter(lane => lane.year < year) == shown.lanes.all
  }
}

test "an era looks as its flash showed it, whatever is written or forgotten since" {
  set_time_limit(10m)
  var valley = Valley(u32(each(0..10))), flashes = List<Valley>()
  for _ in 0..30 {
    flashes.push(valley)
    valley.grow()
  }

  for shown in flashes {
    valley.forget_before(shown.era)
    expect_same_look(valley, shown, shown.era)
  }
}

test "a seed always grows the same valley, and another seed doesn't" {
  set_time_limit(120s)
  expect_same_look(Valley(1), Valley(1), 0)
  expect Valley(1).river != Valley(2).river
}

// How soon things are forgotten depends on how quickly the bolts come.
test "a seed's history is the same however soon it's forgotten" {
  set_time_limit(10m)
  var slow = Valley(each(1, 2, 3))
  var quick = copy slow
  for era in 0..40 {
    slow.forget_before(era)
    slow.grow()
    quick.grow()
    expect_same_look(slow, quick, era + 1)
  }
}

// Left alone, the storm takes two hours over this many eras.
test "after twenty thousand years the valley is still full, still changing, and no larger" {
  set_time_limit(10m)
  var valley = Valley(each(0, 3, 99_999, u32.max_value()))
  for era in 0..400 {
    year = end_of(era)
    valley.forget_before(era)
    valley.grow()
    expect valley.homestead.rooms.count(room => room.part == :hall and room.building.life.goes_on())
      == 1
    expect valley.homestead.rooms.size <= 4 and valley.homestead.pears.size <= 2
    expect valley.fields.all().size < 1000
    expect valley.river.reaches.size + valley.river.old_beds.size < 20_000
    trees = valley.woods.trees()
    buildings = valley.houses.buildings()
    expect buildings.size < 2000 and buildings.count(building => building.life.goes_on()) > 10
    expect not valley.towns_at(era + 1).is_empty()
    expect trees.size < 7000 and valley.lanes.all.size < 1500 and valley.towns.size < 12
    expect trees.count(tree => tree.life.goes_on()) > 300
    expect trees.count(tree => tree.life.born > year) > 50
  }
}

// The river and its ponds in the latest year, as circles.
fn waters_of(valley: Valley) -> List<(Vec2, F32)> {
  year = end_of(valley.era)
  ponds = valley.river.old_beds.map(bed => (bed.from, bed.half_width_in(year)))
  valley.river.course.map(at => (at, river.half_width)) + ponds.filter(((_, radius)) => radius > 0)
}

// A ruin has fallen, so the river may drown it.
test "no tree, whole building or middle of a field is left standing in the water" {
  set_time_limit(10m)
  var valley = Valley(u32(each(0..10)))
  for era in 1..=15 {
    valley.grow()
    waters = waters_of(valley)
    for (_, at) in standing_in(valley, end_of(era)) {
      expect waters.all(((center, radius)) => (center - at).length() >= radius)
    }
  }
}

test "every street began as a footpath" {
  set_time_limit(120s)
  var valley = Valley(1)
  for _ in 0..10 { valley.grow() }
  all = valley.lanes.all
  expect all.all(lane => lane.old_width > 0 or lane.new_width == lanes.footpath_width)
  paths = all.filter(lane => lane.old_width == 0).map(lane => (lane.from, lane.to))
  expect all.any(lane => lane.new_width == lanes.street_width and paths.has((lane.from, lane.to)))
}

test "the old pear tree is missing from the first flash, and another follows it" {
  set_time_limit(120s)
  var valley = Valley(each(1, 2, 3)), standing = List<Int>()
  for _ in 0..4 {
    standing.push(valley.homestead.pears.count(life => life.goes_on()))
    valley.grow()
  }

  expect standing == [1, 0, 1, 1]
}

fn standing_in(valley: Valley, year: F32) -> List<(Life, Vec2)> {
  lives_in(valley).filter(((life, _)) => life.born < year and life.fallen(year) < 1)
}

test "forgetting keeps all that stands in the oldest year on the map" {
  set_time_limit(120s)
  var valley = Valley(1)
  for _ in 0..8 { valley.grow() }
  standing = standing_in(valley, 1750)
  valley.forget_before(3)
  expect standing_in(valley, 1750) == standing
  expect valley.river.reaches[0].year == 1740 and valley.lanes.all[0].year == 1700
}

test "seed 10 never has two towns of one name" {
  set_time_limit(120s)
  var valley = Valley(10)
  for era in 1..=70 {
    valley.forget_before(era - 1)
    valley.grow()
    names = valley.towns_at(era).map(town => town.name)
    expect Set.of(names).size == names.size
  }
}

// One number that depends on where everything stands, when it came and went, and the towns' names.
fn fingerprint(valley: Valley) -> u64 {
  numbers = lives_in(valley).flat_map(((life, at)) => [life.born, life.falls, at.x, at.y])
    + valley.woods.trees().flat_map(tree => [tree.height, tree.leaves.g])
    + valley.oaks.all.flat_map(oak => [oak.life.born, oak.life.falls, oak.at().x, oak.at().y])
    + valley.river.course.flat_map(at => [at.x, at.y])
    + valley.lanes.all.flat_map(lane => [lane.from.x, lane.to.y, lane.new_width])
    + valley.towns.flat_map(town => town.name.bytes.map(letter => F32(letter)))
  var print: u64 = 0
  for number in numbers { print = print *% 31 +% u64(number.bits()) }
  print
}

// These were taken from the program as it was before there were stakes.
test "with no stakes, a seed has the history that it always had" {
  set_time_limit(120s)
  (seed, expected) = each((1, 612_642_481), (5, 399_656_608), (10, 987_578_325))
  var valley = Valley(u32(seed))
  for _ in 0..40 { valley.grow() }
  expect fingerprint(valley) % 1_000_000_000 == u64(expected)
}

// These were taken when settlers had first been made to keep away from your towns.
test "with stakes, too, a seed has the history that it always had" {
  set_time_limit(120s)
  (seed, expected) = each((1, 792_196_489), (5, 729_208_124), (10, 32_427_944))
  var valley = Valley(u32(seed)), rng = random.new(seed)
  for era in 0..40 {
    stake = Stake { kind: if era % 4 == 0 { :town } else { :oak }, place: drawn_place(edit rng) }
    valley.grow(stakes: [stake])
  }

  expect fingerprint(valley) % 1_000_000_000 == u64(expected)
}
