// The valley's history, which grows from a seed, one era at a time.
//
// Nothing in it is a snapshot. Each thing carries the years in which it came and went, so one
// history can be drawn as it was in any year, and in a different year at each place. A new era only
// writes dates that lie within it, which is why what a flash has shown can't change afterward.
import random { Rng }
import ../rules/places { paces_between }
import ../rules/stakes { Stake }
import ./ages { age_in }
import ./calendar { end_of, start_of }
import ./fields { Fields }
import ./homestead { Homestead }
import ./houses { Houses }
import ./land { Land, doorstep, place_of, point_of }
import ./land_use { LandUse }
import ./lanes { Lanes }
import ./lattice { Lattice }
import ./oaks { Oaks }
import ./river { River }
import ./towns { Town, found, settle }
import ./woods { Woods }

// The valley has this many eras behind it when the page opens, and people came in the last few.
const eras_of_prehistory = 14
const eras_of_people = 7

const garden_radius: F32 = 175

// What the flash of `era` made of a stake. One that's lost was under water, and nothing grew.
pub data Answer { stake: Stake, era: Int, is_lost: Bool }

// `era` is the latest that has been written, and `oldest_era` is the earliest that can be drawn.
pub type Valley {
  pub readonly era: Int,
  pub readonly oldest_era: Int = 0,
  pub readonly land: Land,
  pub readonly river: River,
  pub readonly woods: Woods,
  pub readonly oaks: Oaks = Oaks(),
  pub readonly towns: List<Town> = [],
  pub readonly lanes: Lanes,
  pub readonly houses: Houses,
  pub readonly homestead: Homestead = Homestead(),
  pub readonly fields: Fields,
  pub readonly answers: List<Answer> = [],
  pub readonly seed: u32,
  lattice: Lattice,
  rng: Rng,
}

pub fn Valley.new(seed: u32) -> Valley {
  claim result.era == 0 and result.oldest_era == 0

  land = Land(seed)
  var rng = random.new(seed)
  woods = Woods(edit rng, land)
  lattice = Lattice(edit rng, land)
  houses = Houses(edit rng, lattice)
  fields = Fields(edit rng, lattice)
  var valley = Valley {
    era: -eras_of_prehistory,
    land,
    river: River(land),
    woods,
    lanes: Lanes(lattice, land),
    houses,
    fields,
    seed,
    lattice,
    rng,
  }

  while valley.era < 0 { valley.grow() }
  valley.forget_before(0)
  valley
}

// Writes the next fifty years, in which these stakes are answered.
pub fn Valley.grow(edit self, stakes: [Stake] = []) {
  claim @era == old @era + 1 and @oldest_era == old @oldest_era
  claim every past: F32 {
    if past <= end_of(old @era) { @agrees(old self, past) }
  }

  claim @has_answered(stakes, @era, old @answers)

  // Settlers keep their distance from each town of yours that's in the flash, old or new.
  claim every settled in @towns[(old @towns).size..] {
    every yours in @towns {
      if not settled.is_yours and yours.is_yours and yours.is_lived_in_at(@era) {
        paces_between(place_of(settled.at), place_of(yours.at)) >= 150
      }
    }
  }

  // Each step writes the new era, from its start to its end.
  era = @era + 1
  age = age_in(@seed, era)
  @river.flow(@land, era)
  @oaks.age(@river, era)
  @answer(stakes, era)
  if era > -eras_of_people { settle(edit @towns, edit @rng, @lattice, era) }

  var uses = @reserved_land(era)
  @lanes.wear(edit uses, @lattice, @towns, era)
  @houses.build(edit @rng, edit uses, @towns, age, era)
  @fields.farm(edit @rng, edit uses, @towns, era)
  @woods.grow(edit @rng, @land, uses, @oaks, era)
  @homestead.rebuild(edit @rng, age, era)
  @homestead.tend_pear(edit @rng, era)
  @era = era
}

// The river has already run to the end of the era.
fn Valley.answer(edit self, stakes: [Stake], era: Int) {
  claim identical(self, Valley {
    ..old self,
    oaks: @oaks,
    towns: @towns,
    houses: @houses,
    answers: @answers,
    rng: @rng,
  })

  claim every past: F32 {
    if past <= start_of(era) {
      @oaks.agrees(old @oaks, past) and @houses.agrees(old @houses, past)
    }
  }

  claim @has_answered(stakes, era, old @answers)
  claim @towns.size >= (old @towns).size
  claim every town in @towns[(old @towns).size..] { town.is_yours }

  for k, stake in stakes {
    invariant @has_answered(stakes[..k], era, old @answers)

    at = point_of(stake.place)
    is_lost = @river.covers(at, end_of(era))
    @answers.push(Answer { stake, era, is_lost })
    if is_lost { continue }
    match stake.kind {
      :oak => {
        @oaks.plant(stake.place, era)
        @houses.clear_ruins(at, oaks.clearing + land_use.slack, era)
      }
      :town => found(edit @towns, edit @rng, at, era, is_yours: true)
    }
  }
}

// The ground that nothing else may have at the end of the era.
fn Valley.reserved_land(self, era: Int) -> LandUse {
  year = end_of(era)
  var uses = LandUse()
  for at in @river.course { uses.take_up(at, river.half_width + 7, :water) }
  for bed in @river.old_beds {
    if bed.half_width_in(year) > 0 { uses.take_up(bed.from, bed.half_width_in(year) + 6, :water) }
  }

  uses.take_up(doorstep - 20, garden_radius, :garden)
  for oak in @oaks.standing() { uses.take_up(oak.at(), oaks.clearing + land_use.slack, :oak) }
  uses
}

// The towns that are lived in at this era's flash.
pub fn Valley.towns_at(self, era: Int) -> List<Town> {
  @towns.filter(town => town.is_lived_in_at(era))
}

// Drops whatever had vanished by this era.
pub fn Valley.forget_before(edit self, era: Int) {
  claim @era == old @era and @oldest_era == max(old @oldest_era, era)
  claim every later: F32 {
    if later >= end_of(era) { @agrees(old self, later) }
  }

  @oldest_era = max(@oldest_era, era)
  year = end_of(era)
  @river.forget_before(year)
  @woods.forget_before(year)
  @oaks.forget_before(year)
  @answers.retain(answer => answer.era >= era)
  @towns.retain(town => town.progress(year) < 1.3)
  @lanes.forget_before(year)
  @houses.forget_before(year)
  @fields.forget_before(year)
  @homestead.forget_before(year)
}

// Whether the answers are the `earlier` ones, and then one in this era for each stake. Unless a
// stake is under water, what it asked for is there.
pub spec fn Valley.has_answered(self, stakes: [Stake], era: Int, earlier: [Answer]) -> Bool {
  @answers.size == earlier.size + stakes.size
    and @answers[..earlier.size] == earlier
    and every k, stake in stakes {
      answer = @answers[earlier.size + k]
      answer.stake == stake
        and answer.era == era
        and answer.is_lost == @river.covers(point_of(stake.place), end_of(era))
        and (answer.is_lost or @has_grown(stake, era))
    }
}

// Whether there's an oak or a town on a stake's spot, which is first seen in this era.
spec fn Valley.has_grown(self, stake: Stake, era: Int) -> Bool {
  match stake.kind {
    :oak => any oak in @oaks.all {
      oak.place == stake.place and oak.era == era and oak.life.goes_on()
    }
    :town => any town in @towns {
      town.is_yours
        and identical(town.at, point_of(stake.place))
        and identical(town.founded, start_of(era) + 10)
    }
  }
}

// Whether two histories have just the same things to be seen in this year, alike in every detail.
pub spec fn Valley.agrees(self, other: Valley, year: F32) -> Bool {
  identical(@land, other.land)
    and @river.agrees(other.river, year)
    and @woods.agrees(other.woods, year)
    and @oaks.agrees(other.oaks, year)
    and @lanes.agrees(other.lanes, year)
    and @houses.agrees(other.houses, year)
    and @homestead.agrees(other.homestead, year)
    and @fields.agrees(other.fields, year)
}
