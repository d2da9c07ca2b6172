// A slow model of the news, written from its rules in README.md. It forgets nothing, and works out
// afresh in each frame when each line was told.
import random { Rng }
import shading { Vec2, vec2 }
import ./captions { Captions }
import ./history/calendar { year_of }
import ./history/land { doorstep, place_of }
import ./history/valley { Valley }
import ./picture/home { Piece }
import ./picture/view { View }
import ./rules/places { Place, porch }
import ./rules/storm { Strike }
import ./world { World }

// `frames` has the time at which each frame ended. `has_overflowed` says that there have been more
// lines about towns than can be shown.
data Record {
  valley: Valley,
  strikes: List<Strike> = [],
  frames: List<Int> = [],
  has_overflowed: Bool = false,
}

// The first frame in which this point was in this era or a later one.
fn Record.reached(self, at: Vec2, era: Int) -> Int? {
  bringers = @strikes.filter(strike => strike.era >= era)
  arrival = try bringers.map(strike => strike.arrival(place_of(at))).min()
  @frames.find_where(time => arrival < time)
}

fn Record.told(self, subject: Vec2, era: Int) -> Int? {
  max(try @reached(doorstep, era), try @reached(subject, era))
}

fn happens_in(era: Int, date: F32) -> Bool { F32(year_of(era - 1)) < date <= F32(year_of(era)) }

fn Record.home_lines(self, era: Int, view: View) -> List<Text> {
  var lines = List<Text>()
  for pear in @valley.homestead.pears {
    if @told(Piece.pear(pear).at(view), era) is none { continue }
    if happens_in(era, pear.falls) { lines.push("The pear tree is gone.") }
    if happens_in(era, pear.born) { lines.push("A young pear blossoms on the stump.") }
  }

  for room in @valley.homestead.rooms {
    if not happens_in(era, room.building.life.born) { continue }
    if @told(Piece.room(room).at(view), era) is none { continue }
    lines.push(match room.part {
      :hall => "Your house is rebuilt in {room.building.design.style.house}."
      :wing => "The house has a new wing."
      :tower => "Someone has added a tower."
    })
  }

  lines
}

// All the lines about towns that have been told since the porch came to this era, with their eras.
fn Record.town_lines(self, present: Int) -> List<(Int, Text)> {
  since = @reached(doorstep, present) else panic("the porch is in this era")
  var lines = List<(Int, Int, Text)>()
  for era in 1..=present {
    for town in @valley.towns {
      words = if happens_in(era, town.founded) {
        "{town.name} is founded."
      } else if happens_in(era, town.founded + town.span) {
        "The last lamp goes out in {town.name}."
      } else {
        continue
      }

      if @told(town.at, era) is some(frame) and frame >= since { lines.push((frame, era, words)) }
    }
  }

  lines.sorted_by(line => (line.0, line.1)).map(line => (line.1, line.2))
}

fn Record.winter_lines(self, era: Int) -> List<Text> {
  before = @valley.land.cold(F32(year_of(era - 1))) > 0.5
  after = @valley.land.cold(F32(year_of(era))) > 0.5
  if before == after { return [] }
  [if after { "The long winter begins." } else { "The snow lets go." }]
}

fn Record.news(self, era: Int, view: View) -> Text {
  if era == 0 { return "The old pear tree is heavy with fruit." }
  towns = @town_lines(era)
  lines = @home_lines(era, view).map(words => (era, words))
    + towns[max(towns.size - 3, 0)..]
    + @winter_lines(era).map(words => (era, words))
  var said = List<Text>(), follows_date = false
  for (own_era, words) in lines {
    follows_date = follows_date or own_era != era
    said.push(if follows_date { "{year_of(own_era)}: {words}" } else { words })
  }

  said.join(" ")
}

// Runs uneven frames for about this long, and reads the news in each, in a wide and a tall window.
fn Record.watch(edit self, edit world: World, edit rng: Rng, ms: Int) {
  end = world.storm.now + ms
  while world.storm.now < end {
    _ = world.step(1 + rng.below(300))
    @frames.push(world.storm.now)
    if world.storm.strikes.last() is some(strike) and strike.era > @valley.era {
      @strikes.push(strike)
      @valley.grow()
    }

    era = world.storm.era_at(porch)
    for (width, height) in [(960, 600), (390, 800)] {
      view = View(width, height)
      expect Captions(world, view, vec2(F32(width), F32(height))).news == @news(era, view)
    }

    if era > 0 and @town_lines(era).size > 3 { @has_overflowed = true }
  }
}

// Each spell is a run of bolts in one place, a bolt beside the house, and a lull.
test "in any storm, the news is just what the model says" {
  set_time_limit(10m)
  seed = u32(each(0..12))
  var world = World(seed), record = Record { valley: Valley(seed) }, rng = random.new(seed)
  for bolts in [rng.below(5), 30, rng.below(12), 30, 40] {
    far = Place { x: rng.below(1601), y: rng.below(1001) }
    for _ in 0..bolts {
      world.call_bolt(far)
      record.watch(edit world, edit rng, 400)
    }

    world.call_bolt(Place { x: porch.x - 200 + rng.below(400), y: porch.y - 200 + rng.below(400) })
    record.watch(edit world, edit rng, 3000 + rng.below(25_000))
  }

  expect record.has_overflowed
}
