// The world: a storm over a valley, the bolts that the viewer and the storm itself call down, and
// the stakes that those bolts answer.
import ./history/calendar { end_of, keeps_order, year_of }
import ./history/land { place_of, point_of }
import ./history/valley { Valley }
import ./news
import ./rules/bulletin { Bulletin }
import ./rules/places { Place, Spot, hill, paces_between, porch }
import ./rules/stakes { Neighbors, Refusal, Stake, refusal_of, touched, west_to_east }
import ./rules/storm { Storm, ages_by_thunder, crosses, recharge_ms }

const first_bolt_ms = 3000

// The storm strikes by itself once it's been left alone for this long.
const patience_ms = 17_000

// Touches that come faster than the storm can strike wait their turn, up to this many.
const most_called = 6

// This many bolts can fall while thunder crosses the valley. Only the proofs use it.
const most_rings = 48

// `stakes` are those that await a flash, in the order that they were set.
pub type World {
  pub readonly storm: Storm = Storm(),
  pub readonly valley: Valley,
  pub readonly bulletin: Bulletin = Bulletin(),
  pub readonly stakes: List<Stake> = [],
  called: List<Place> = [],
  next_bolt: Int = first_bolt_ms,
}
  // History has always been written just as far as the latest flash.
  claim @valley.era == @storm.newest_era()
  // No era is forgotten while any of the land may still be in it.
  claim @valley.oldest_era <= @storm.settled_era
  // However long it runs, neither the rings nor the eras that are kept for them pile up.
  claim @valley.era - @valley.oldest_era <= most_rings
  // The storm's own bolt waits out its patience after the last, and is never further off than that.
  claim every strike in @storm.strikes { @next_bolt >= strike.time + patience_ms }
  claim @next_bolt <= @storm.now + patience_ms
  // A line is told as soon as thunder has brought it, and no sooner.
  claim every line in @bulletin.told {
    line.era <= min(@storm.era_at(porch), @storm.era_at(line.subject))
  }
  claim every line in @bulletin.waiting {
    min(@storm.era_at(porch), @storm.era_at(line.subject)) < line.era <= @valley.era
  }
  // The lines wait in the order of their years.
  claim every later in 0..@bulletin.waiting.size {
    every k in 0..later { @bulletin.waiting[k].era <= @bulletin.waiting[later].era }
  }

pub fn World.new(seed: u32) -> World { World { valley: Valley(seed) } }

pub fn World.call_bolt(edit self, place: Place) {
  claim identical(self, World { ..old self, called: @called })
  claim @called == if old @called.size < most_called { old @called + [place] } else { old @called }

  if @called.size < most_called { @called.push(place) }
}

// Sets a stake for the next bolt to answer, or returns why it can't be set.
pub fn World.set_stake(edit self, stake: Stake) -> Refusal? {
  // This has its own numbers, and finds its own years and towns, so that it shares no slip with the
  // code that it checks.
  spec place = stake.place
  spec latest = F32(year_of(old @valley.era))
  spec living = (old @valley).towns.filter(town => town.is_lived_in(latest))
  spec standing = (old @valley).oaks.standing()
  spec waiting = old @stakes
  claim result
    == if paces_between(place, porch) < 200 {
      some(Refusal.garden)
    } else if paces_between(place, hill) < 100 {
      some(Refusal.hilltop)
    } else if @valley.river.covers(point_of(place), F32(year_of(@storm.era_at(place)))) {
      some(Refusal.water)
    } else if (any other in waiting { paces_between(place, other.place) < 40 })
        or (any oak in standing { paces_between(place, oak.place) < 40 }) {
          some(Refusal.taken)
        } else if stake.kind == :oak {
          if standing.size + waiting.count(other => other.kind == :oak) >= 12 {
            some(Refusal.enough_oaks)
          } else {
            none
          }
        } else if (any other in waiting {
          other.kind == :town and paces_between(place, other.place) < 150
        }) or (any town in living { paces_between(place, place_of(town.at)) < 150 }) {
          some(Refusal.near_town)
        } else if living.count(town => town.is_yours) + waiting.count(other => other.kind == :town)
            >= 3 {
              some(Refusal.enough_towns)
            } else {
              none
            }

  // A stake touches neither the storm nor the land, and no other stake is lost.
  claim identical(self, World { ..old self, stakes: @stakes })
  claim @stakes == if result is none { waiting + [stake] } else { waiting }

  year_there = end_of(@storm.era_at(stake.place))
  is_in_water = @valley.river.covers(point_of(stake.place), year_there)
  if refusal_of(stake, is_in_water, @neighbors()) is some(refusal) { return refusal }
  @stakes.push(stake)
  none
}

fn World.neighbors(self) -> Neighbors {
  living = @valley.towns_at(@valley.era)
  Neighbors {
    stakes: @stakes,
    oaks: @valley.oaks.standing().map(oak => oak.place),
    towns: living.map(town => place_of(town.at)),
    own_towns: living.count(town => town.is_yours),
  }
}

// Returns false if there's no stake to pull up there. One whose bolt has fallen can't be, even
// while its flag stands, since a flash has shown what came of it.
pub fn World.pull_up(edit self, spot: Spot) -> Bool {
  spec waiting = old @stakes
  claim result == any stake in waiting { spot.paces_to(stake.place) < 40 }

  // Just one goes. None is nearer than it, and none that was set later is as near.
  claim if result {
    any gone, stake in waiting {
      paces = spot.paces_to(stake.place)
      @stakes == waiting[..gone] + waiting[gone + 1..] and every j, other in waiting {
        if j > gone {
          spot.paces_to(other.place) > paces
        } else {
          spot.paces_to(other.place) >= paces
        }
      }
    }
  } else {
    @stakes == waiting
  }

  // It calls no bolt, and touches neither the storm, the news nor anything that a flash has shown.
  claim identical(self, World { ..old self, stakes: @stakes })

  k = touched(@stakes, spot) else return false
  _ = @stakes.remove(k)
  true
}

spec fn World.after_slip(self, stake: Stake) -> World {
  var world = self
  if world.set_stake(stake) is none {
    _ = world.pull_up(Spot { x: stake.place.x, y: stake.place.y })
  }

  world
}

// A touch on the stake that was just set takes it back, and leaves no trace.
pub proof fn leaves_no_trace(world: World, stake: Stake) {
  claim identical(world.after_slip(stake), world)
}

// A stake keeps its flag until thunder has brought its answer to its spot.
pub fn World.flags(self) -> List<Stake> {
  claim every stake: Stake {
    result.has(stake)
      == (@stakes.has(stake) or any answer in @valley.answers {
        answer.stake == stake and @storm.era_at(stake.place) < answer.era
      })
  }

  on_the_way = @valley.answers.filter(answer => @storm.era_at(answer.stake.place) < answer.era)
  on_the_way.map(answer => answer.stake) + @stakes
}

// Thunder as it's heard on the porch, from a strike this many paces away. An echo brings no years,
// because newer thunder has brought them already.
pub data Rumble { paces: Int, is_echo: Bool }

// Lets time pass, and returns the thunder that reached the porch meanwhile.
pub fn World.step(edit self, ms: Size) -> List<Rumble> {
  spec before = old @storm
  spec now = before.now + ms
  claim @storm.now == now
  claim every place: Place { ages_by_thunder(place, before, @storm) }

  // Each ring rumbles as it touches the porch, and is an echo if a newer one got there no later.
  spec touching = before.strikes.filter(strike => crosses(strike, porch, before.now, now))
  claim result.size == touching.size
  claim every k, strike in touching {
    result[k].paces == paces_between(strike.place, porch)
      and result[k].is_echo == any newer in before.strikes {
        newer.era > strike.era and newer.arrival(porch) <= strike.arrival(porch)
      }
  }

  // The porch never ages without a full rumble, and a full rumble never comes for nothing.
  claim (@storm.era_at(porch) > before.era_at(porch)) == any rumble in result { not rumble.is_echo }

  // No ring is moved or dropped while it has somewhere to go, and none starts in the past.
  claim every strike in before.strikes {
    @storm.strikes.has(strike) or every place: Place { strike.arrival(place) < now }
  }

  claim every strike in @storm.strikes { before.strikes.has(strike) or strike.time == now }

  // The oldest touch gets its bolt as soon as the storm can strike. With no touch, the hill does
  // when its time comes.
  spec is_due = not (old @called).is_empty() or now >= old @next_bolt
  spec is_charged = every strike in before.strikes { now - strike.time >= recharge_ms }
  claim if is_due and is_charged {
    @storm.newest_era() == before.newest_era() + 1
      and @storm.strikes.last()?.place == ((old @called).first() else hill)
      and @called == (old @called)[min(1, old @called.size)..]
  } else {
    @storm.newest_era() == before.newest_era()
      and @called == old @called
      and @next_bolt == old @next_bolt
  }

  // Every place is left in an era that can be drawn, and each bolt lets go of those that are over.
  claim every place: Place { @valley.oldest_era <= @storm.era_at(place) <= @valley.era }
  claim if is_due and is_charged { @valley.oldest_era == @storm.settled_era }

  // What a flash has shown stays just as it was shown, until all the land has left that era.
  claim every era in @storm.settled_era..=before.newest_era() {
    @valley.agrees(old @valley, end_of(era))
  }

  // Each bolt answers just the stakes that awaited it, and between bolts nothing touches the land.
  // An answer is kept until all the land has left its era.
  claim if is_due and is_charged {
    kept = (old @valley.answers).filter(answer => answer.era >= @storm.settled_era)
    @stakes.is_empty() and @valley.has_answered(west_to_east(old @stakes), @valley.era, kept)
  } else {
    @stakes == old @stakes and identical(@valley, old @valley)
  }

  // Each bolt posts its era's news of the valley. A line waits until it comes, is told once, and
  // stays until the porch's year changes.
  spec waited = old @bulletin.waiting
  claim @bulletin.waiting
    == waited.filter(line => not line.has_come(@storm))
      + (if is_due and is_charged { news.of_valley(@valley, @valley.era) } else { [] })
  claim @bulletin.told
    == (if @storm.era_at(porch) == before.era_at(porch) { old @bulletin.told } else { [] })
      + waited.filter(line => line.has_come(@storm))

  porch_era = @storm.era_at(porch)
  heard = @storm.roll(ms)
  rumbles = heard.map(strike => Rumble {
    paces: paces_between(strike.place, porch),
    is_echo: @storm.is_overtaken(strike),
  })

  prove (any rumble in rumbles { not rumble.is_echo })
    == any strike in heard { not @storm.is_overtaken(strike) }
  @storm.settle()
  if @storm.era_at(porch) != porch_era { @bulletin.clear_told() }
  @bulletin.catch_up(@storm)
  prove is_charged == every strike in @storm.strikes { now - strike.time >= recharge_ms }
  @strike_if_due()
  rumbles
}

fn World.strike_if_due(edit self) {
  proved require @storm.strikes.size < most_rings
    or @storm.now - @storm.strikes[most_rings - 1].time < recharge_ms
  claim every era in @storm.settled_era..=old @valley.era {
    @valley.agrees(old @valley, end_of(era))
  } by {
    keeps_order(@storm.settled_era, era, old @valley.era)
  }

  claim @bulletin.waiting
    == old @bulletin.waiting
      + (if @valley.era == old @valley.era { [] } else { news.of_valley(@valley, @valley.era) })

  if @called.is_empty() and @storm.now >= @next_bolt { @called.push(hill) }
  if @called.first() is some(place) and @storm.strike(place) {
    _ = @called.remove(0)
    @next_bolt = @storm.now + patience_ms
    @valley.forget_before(@storm.settled_era)
    @valley.grow(stakes: west_to_east(@stakes))
    @stakes.clear()
    @bulletin.post(news.of_valley(@valley, @valley.era))
  }
}
