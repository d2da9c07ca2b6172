// A slow model of the news, written from its rules in README.md. It forgets nothing, and works out
// afresh in each frame when each line was told.
import random { Rng }
import shading { Vec2, vec2 }
import ./history/calendar { year_of }
import ./history/land { doorstep, place_of, point_of }
import ./history/valley { Valley }
import ./lettering/labels { Labels }
import ./lettering/viewport { Viewport }
import ./picture/home { Piece }
import ./picture/view { View }
import ./planter { drawn_place }
import ./rules/places { Place, Spot, porch }
import ./rules/stakes { Stake }
import ./rules/storm { Strike }
import ./world { World }

// `frames` has the time at which each frame ended, and `staked` has the stakes that await a bolt.
// `lines` has what the stakes and their oaks have led to, with each one's era and spot, and `oaks`
// has those that stand, with their first eras. `has_overflowed` says that there have been more
// lines about towns than can be shown, and `has_repeated` that two of them read alike.
data Record {
  valley: Valley,
  strikes: List<Strike> = [],
  frames: List<Int> = [],
  staked: List<Stake> = [],
  oaks: List<(Int, Vec2)> = [],
  lines: List<(Int, Vec2, Text)> = [],
  has_overflowed: Bool = false,
  has_repeated: Bool = false,
}

fn Record.grow(edit self) {
  stakes = @staked.sorted_by(stake => (stake.place.x, stake.place.y))
  @staked.clear()
  @valley.grow(stakes: stakes)
  (era, year) = (@valley.era, year_of(@valley.era))
  for (first, at) in replace(edit @oaks, []) {
    if @valley.river.covers(at, F32(year)) {
      @lines.push((era, at, "The river takes your oak of {year_of(first)}."))
    } else if year == year_of(first) + 800 {
      @lines.push((era, at, "Your oak of {year_of(first)} falls."))
    } else {
      @oaks.push((first, at))
    }
  }

  var lost = List<(Int, Vec2, Text)>()
  for stake in stakes {
    at = point_of(stake.place)
    if @valley.river.covers(at, F32(year)) {
      lost.push((era, at, "The river takes your stake."))
    } else if stake.kind == :oak {
      @lines.push((era, at, "Your oak takes root."))
      @oaks.push((era, at))
    }
  }

  @lines.append(lost)
}

// The first frame in which this point was in this era or a later one.
fn Record.reached(self, at: Vec2, era: Int) -> Int? {
  bringers = @strikes.filter(strike => strike.era >= era)
  arrival = try bringers.map(strike => strike.arrival(place_of(at))).min()
  @frames.find_where(time => arrival < time)
}

fn Record.told(self, subject: Vec2, era: Int) -> Int? {
  max(try @reached(doorstep, era), try @reached(subject, era))
}

fn happens_in(era: Int, date: F32) -> Bool { F32(year_of(era - 1)) < date <= F32(year_of(era)) }

fn Record.home_lines(self, era: Int, view: View) -> List<Text> {
  var lines = List<Text>()
  for pear in @valley.homestead.pears {
    if @told(Piece.pear(pear).at(view), era) is none { continue }
    if happens_in(era, pear.falls) { lines.push("The pear tree is gone.") }
    if happens_in(era, pear.born) { lines.push("A young pear blossoms on the stump.") }
  }

  for room in @valley.homestead.rooms {
    if not happens_in(era, room.building.life.born) { continue }
    if @told(Piece.room(room).at(view), era) is none { continue }
    lines.push(match room.part {
      :hall => "Your house is rebuilt in {room.building.design.style.house}."
      :wing => "The house has a new wing."
      :tower => "Someone has added a tower."
    })
  }

  lines
}

// The lines about towns and stakes that were told since the porch came to this era, with their
// eras.
fn Record.town_lines(self, present: Int) -> List<(Int, Text)> {
  since = @reached(doorstep, present) else panic("the porch is in this era")
  var lines = List<(Int, Int, Text)>()
  for era in 1..=present {
    for town in @valley.towns {
      words = if happens_in(era, town.founded) {
        if town.is_yours {
          "Your town of {town.name} is founded."
        } else {
          "{town.name} is founded."
        }
      } else if happens_in(era, town.founded + town.span) {
        whose = if town.is_yours { "your town of " } else { "" }
        "The last lamp goes out in {whose}{town.name}."
      } else {
        continue
      }

      if @told(town.at, era) is some(frame) and frame >= since { lines.push((frame, era, words)) }
    }
  }

  for (era, at, words) in @lines {
    if era <= present and @told(at, era) is some(frame) and frame >= since {
      lines.push((frame, era, words))
    }
  }

  lines.sorted_by(line => (line.0, line.1)).map(line => (line.1, line.2))
}

fn Record.winter_lines(self, era: Int) -> List<Text> {
  before = @valley.land.cold(F32(year_of(era - 1))) > 0.5
  after = @valley.land.cold(F32(year_of(era))) > 0.5
  if before == after { return [] }
  [if after { "The long winter begins." } else { "The snow lets go." }]
}

fn latest_of_each(lines: [(Int, Text)]) -> List<(Int, Text)> {
  List
    .filled_by(lines.size, k => k)
    .filter(k => not lines[k + 1..].has(lines[k]))
    .map(k => lines[k])
}

fn Record.news(self, era: Int, view: View) -> Text {
  if era == 0 { return "The old pear tree is heavy with fruit." }
  towns = latest_of_each(@town_lines(era))
  lines = @home_lines(era, view).map(words => (era, words))
    + towns[max(towns.size - 3, 0)..]
    + @winter_lines(era).map(words => (era, words))
  var said = List<Text>(), follows_date = false
  for (own_era, words) in lines {
    follows_date = follows_date or own_era != era
    said.push(if follows_date { "{year_of(own_era)}: {words}" } else { words })
  }

  said.join(" ")
}

// Runs uneven frames for about this long, and reads the news in each, in a wide and a tall window.
fn Record.watch(edit self, edit world: World, edit rng: Rng, ms: Int) {
  end = world.storm.now + ms
  while world.storm.now < end {
    _ = world.step(1 + rng.below(300))
    @frames.push(world.storm.now)
    if world.storm.strikes.last() is some(strike) and strike.era > @valley.era {
      @strikes.push(strike)
      @grow()
    }

    era = world.storm.era_at(porch)
    for (width, height) in [(960, 600), (390, 800)] {
      viewport = Viewport { view: View(width, height), size: vec2(F32(width), F32(height)) }
      expect Labels(world, viewport).report.news == @news(era, viewport.view)
    }

    if era == 0 { continue }
    told = @town_lines(era)
    if latest_of_each(told).size > 3 { @has_overflowed = true }
    if latest_of_each(told).size < told.size { @has_repeated = true }
  }
}

fn Record.try_stakes(edit self, edit world: World, edit rng: Rng) {
  for _ in 0..rng.below(6) {
    stake = Stake { kind: if rng.chance(0.8) { :oak } else { :town }, place: drawn_place(edit rng) }
    if world.set_stake(stake) is none { @staked.push(stake) }
  }
}

// Each touch is near a flag, whether or not that one's bolt has fallen.
fn Record.try_pulls(edit self, edit world: World, edit rng: Rng) {
  for _ in 0..rng.below(4) {
    flags = world.flags()
    if flags.is_empty() { return }
    foot = flags[rng.below(flags.size)].place
    (x, y) = (foot.x + rng.below(81) - 40, foot.y + rng.below(81) - 40)
    var pulled: Int? = none, least = 39.0
    for k, stake in @staked {
      paces = F64((stake.place.x - x).pow(2) + (stake.place.y - y).pow(2)).sqrt().floor()
      if paces <= least { (pulled, least) = (k, paces) }
    }

    expect world.pull_up(Spot { x, y }) == (pulled is not none)
    if pulled is some(k) { _ = @staked.remove(k) }
  }
}

// Each spell is a run of bolts in one place, a bolt beside the house, and a lull.
fn expect_modeled_news(seed: u32, has_stakes: Bool, has_pulls: Bool = false) {
  var world = World(seed), record = Record { valley: Valley(seed) }, rng = random.new(seed)
  for bolts in [rng.below(5), 30, rng.below(12), 30, 40] {
    far = Place { x: rng.below(1601), y: rng.below(1001) }
    for _ in 0..bolts {
      if has_stakes { record.try_stakes(edit world, edit rng) }
      if has_pulls { record.try_pulls(edit world, edit rng) }
      world.call_bolt(far)
      record.watch(edit world, edit rng, 400)
    }

    world.call_bolt(Place { x: porch.x - 200 + rng.below(400), y: porch.y - 200 + rng.below(400) })
    record.watch(edit world, edit rng, 3000 + rng.below(25_000))
  }

  expect record.has_overflowed and record.has_repeated == has_stakes
}

test "in any storm, the news is just what the model says" {
  set_time_limit(10m)
  expect_modeled_news(u32(each(0..12)), false)
}

test "in any storm and with any stakes, the news is just what the model says" {
  set_time_limit(10m)
  expect_modeled_news(u32(each(0..4)), true)
}

test "when stakes are pulled up too, the news is just what the model says" {
  set_time_limit(10m)
  expect_modeled_news(u32(each(0..4)), true, has_pulls: true)
}
