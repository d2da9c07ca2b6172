// The world: a storm over a valley, and the bolts that the viewer and the storm itself call down.
import ./history/valley { Valley }
import ./rules/places { Place, hill, paces_between, porch }
import ./rules/storm { Storm }

const first_bolt_ms = 3000

// The storm strikes by itself once it's been left alone for this long.
const patience_ms = 17_000

// Touches that come faster than the storm can strike wait their turn, up to this many.
const most_called = 6

pub type World {
  pub readonly storm: Storm = Storm(),
  pub readonly valley: Valley,
  called: List<Place> = [],
  next_bolt: Int = first_bolt_ms,
}
  // History has always been written just as far as the latest flash.
  claim @valley.era == @storm.newest_era()

pub fn World.new(seed: u32) -> World { World { valley: Valley(seed) } }

pub fn World.call_bolt(edit self, place: Place) {
  if @called.size < most_called { @called.push(place) }
}

// Thunder as it's heard on the porch, from a strike this many paces away. An echo brings no years,
// because newer thunder has brought them already.
pub data Rumble { paces: Int, is_echo: Bool }

// Returns the thunder that reached the porch in this time.
pub fn World.step(edit self, ms: Size) -> List<Rumble> {
  claim result.size
    == (old @storm).strikes.count(strike => old @storm.now <= strike.arrival(porch) < @storm.now)

  era = @storm.era_at(porch)
  heard = @storm.roll(ms)
  @storm.settle()
  @strike_if_due()
  heard.map(strike => Rumble {
    paces: paces_between(strike.place, porch),
    is_echo: strike.era <= era,
  })
}

fn World.strike_if_due(edit self) {
  if @called.is_empty() and @storm.now >= @next_bolt { @called.push(hill) }
  if @called.first() is some(place) and @storm.strike(place) {
    _ = @called.remove(0)
    @next_bolt = @storm.now + patience_ms
    @valley.forget_before(@storm.settled_era)
    @valley.grow()
  }
}
