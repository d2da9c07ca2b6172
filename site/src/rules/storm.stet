// The storm, which alone decides what year it is at each place.
//
// History is counted in eras of fifty years. Each flash shows the era after the last flash's, and
// its thunder brings whatever it crosses up to that era. Two rings can cross, so the newer thunder
// may get somewhere first. It then brings the older one's years along with its own, and the older
// one passes as an echo.
import ./places { Place, crossing_ms, ms_per_pace, paces_between, porch, travel_ms }

// Bolts are at least this far apart, so that there are never more than three in a second.
pub const recharge_ms = 400

// `era` is the one that its flash shows.
pub data Strike { place: Place, time: Size, era: Size }

// The millisecond during which its thunder crosses a place.
pub fn Strike.arrival(self, place: Place) -> Int {
  claim result - @time == paces_between(@place, place) * ms_per_pace

  @time + travel_ms(@place, place)
}

// `strikes` are those whose thunder may still be in the valley, oldest first. All the land has
// reached `settled_era`.
pub type Storm {
  pub readonly now: Size = 0,
  pub readonly settled_era: Size = 0,
  pub readonly strikes: List<Strike> = [],
}
  claim every k, strike in @strikes { strike.era == @settled_era + k + 1 and strike.time <= @now }
  claim every later in 0..@strikes.size {
    every k in 0..later {
      @strikes[later].time - @strikes[k].time >= (later - k) * recharge_ms
    }
  }

pub fn Storm.new() -> Storm { Storm {} }

// The era that the latest flash showed.
pub fn Storm.newest_era(self) -> Int { @settled_era + @strikes.size }

// A place is in the era of the newest flash whose thunder has crossed it.
pub fn Storm.era_at(self, place: Place) -> Int {
  claim @settled_era <= result <= @newest_era()
  claim every strike in @strikes {
    if strike.arrival(place) < @now { strike.era <= result }
  }

  claim result == @settled_era or @strikes[result - @settled_era - 1].arrival(place) < @now

  @strikes.last_where(strike => strike.arrival(place) < @now)?.era else @settled_era
}

// Returns false if it's too soon after the last bolt.
pub fn Storm.strike(edit self, place: Place) -> Bool {
  spec bolt = Strike { place, time: old @now, era: old @newest_era() + 1 }
  claim result == every earlier in old @strikes { @now - earlier.time >= recharge_ms }
  claim if result { @strikes == old @strikes + [bolt] } else { identical(self, old self) }

  claim @now == old @now and @settled_era == old @settled_era

  // A flash by itself ages nothing.
  claim every spot: Place { @era_at(spot) == (old self).era_at(spot) }

  if @strikes.any(earlier => @now - earlier.time < recharge_ms) { return false }
  @strikes.push(Strike { place, time: @now, era: @newest_era() + 1 })
  true
}

pub spec fn crosses(strike: Strike, place: Place, from: Int, to: Int) -> Bool {
  from <= strike.arrival(place) < to
}

// How a place may age between two moments of a storm: only as a ring crosses it, only to that
// ring's era, at least as far as each ring that crossed it, and never backward.
pub spec fn ages_by_thunder(place: Place, before: Storm, after: Storm) -> Bool {
  (was, era) = (before.era_at(place), after.era_at(place))
  is_explained = era == was or any strike in before.strikes {
    crosses(strike, place, before.now, after.now) and era == strike.era
  }

  is_delivered = every strike in before.strikes {
    if crosses(strike, place, before.now, after.now) { era >= strike.era }
  }

  is_explained and is_delivered and era >= was
}

// Lets time pass, and returns the strikes whose thunder touched the porch meanwhile.
pub fn Storm.roll(edit self, ms: Size) -> List<Strike> {
  spec before = old self
  claim identical(self, Storm { ..before, now: @now }) and @now == before.now + ms
  claim result == @strikes.filter(strike => crosses(strike, porch, before.now, @now))

  // A place changes only as a ring crosses it, and then to just what that ring's flash showed.
  claim every place: Place {
    @era_at(place) == before.era_at(place) or any strike in @strikes {
      crosses(strike, place, before.now, @now) and @era_at(place) == strike.era
    }
  }

  // A ring leaves a place exactly as its flash showed it, unless newer thunder has been there too.
  claim every place: Place {
    every strike in @strikes {
      if crosses(strike, place, before.now, @now) {
        @era_at(place) == strike.era
          or any newer in @strikes { newer.era > strike.era and newer.arrival(place) < @now }
      }
    }
  }

  // No ring leaves a place short of what its flash showed, and no place gets younger.
  claim every place: Place {
    every strike in @strikes {
      if crosses(strike, place, before.now, @now) { @era_at(place) >= strike.era }
    }
  }

  claim every place: Place { @era_at(place) >= before.era_at(place) }

  // The porch ages just when it hears thunder that nothing has overtaken.
  claim (@era_at(porch) > before.era_at(porch))
    == any strike in result { not @is_overtaken(strike) }

  from = @now
  @now += ms
  @strikes.filter(strike => from <= strike.arrival(porch) < @now)
}

// Forgets the oldest strike, if its thunder has left the valley.
pub fn Storm.settle(edit self) {
  claim @now == old @now and @newest_era() == old @newest_era()
  claim every place: Place { @era_at(place) == (old self).era_at(place) }

  // No thunder is forgotten while it still has somewhere to go.
  claim @strikes == old @strikes
    or (@strikes == (old @strikes)[1..]
      and every place: Place { (old @strikes)[0].arrival(place) < @now })

  oldest = @strikes.first() else return
  if @now - oldest.time <= crossing_ms { return }
  _ = @strikes.remove(0)
  @settled_era += 1
}

// Whether newer thunder reaches the porch before this strike's does, or along with it.
pub fn Storm.is_overtaken(self, strike: Strike) -> Bool {
  @strikes.any(newer => newer.era > strike.era and newer.arrival(porch) <= strike.arrival(porch))
}

// The next thunder that will change anything at the porch.
pub fn Storm.awaited(self) -> Strike? {
  claim (result is none) == (@era_at(porch) == @newest_era())

  // It's still to come, it won't be an echo, and all that comes sooner will be.
  claim if result is some(next) {
    @strikes.has(next)
      and next.arrival(porch) >= @now
      and not @is_overtaken(next)
      and every strike in @strikes {
        if crosses(strike, porch, @now, next.arrival(porch)) { @is_overtaken(strike) }
      }
  }

  era = @era_at(porch)
  @strikes.filter(strike => strike.era > era).min_by(strike => (strike.arrival(porch), -strike.era))
}
