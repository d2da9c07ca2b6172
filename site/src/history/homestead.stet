// Your house and its pear tree. The house is rebuilt at the start of each age, and gains a wing or
// a tower in each of that age's other eras. When the pear tree dies, another grows from its stump.
import random { Rng }
import ./ages { Age, Design }
import ./calendar { first_year, start_of }
import ./chance { between, date_after }
import ./houses { Building }
import ./land { doorstep }
import ./life { Life, falling_years }

pub const stump_years: F32 = 130

// These are in order from the back to the front.
pub type Part = tower | wing | hall

pub data Room { part: Part, building: Building }

pub type Homestead {
  pub readonly rooms: List<Room> = [],
  pub readonly pears: List<Life> = [Life { born: F32(first_year - 200) }],
  pear_dies: F32 = F32(first_year),
  age: Int = -1,
}

pub fn Homestead.new() -> Homestead { Homestead {} }

pub fn Homestead.rebuild(edit self, edit rng: Rng, age: Age, era: Int) {
  claim every past: F32 {
    if past <= start_of(era) { @agrees(old self, past) }
  }

  if age.number != @age {
    @age = age.number
    for edit room in @rooms {
      invariant every past: F32 {
        if past <= start_of(era) { @agrees(old self, past) }
      }

      if room.building.life.goes_on() { room.building.life.falls = start_of(era) + 1 }
    }

    storeys = min(age.style.storeys, 2)
    @add(:hall, age.design(edit rng, 3, storeys), era)
  } else if @rooms.count(room => room.building.life.goes_on()) == 1 {
    @add(:wing, age.design(edit rng, 2, 1), era)
  } else {
    @add(:tower, age.spire(edit rng, min(age.style.storeys + 1, 3)), era)
  }
}

fn Homestead.add(edit self, part: Part, design: Design, era: Int) {
  claim every past: F32 {
    if past <= start_of(era) { @agrees(old self, past) }
  }

  scale: F32 = if part == :hall { 38 } else { 32 }
  life = Life { born: start_of(era) + falling_years }
  @rooms.push(Room { part, building: Building { at: doorstep, life, design, scale } })
}

// An era of bare stump always comes between one pear tree and the next.
pub fn Homestead.tend_pear(edit self, edit rng: Rng, era: Int) {
  claim every past: F32 {
    if past <= start_of(era) { @agrees(old self, past) }
  }

  edit latest = @pears[@pears.size - 1]
  if latest.goes_on() {
    if start_of(era) >= @pear_dies { latest.falls = start_of(era) + 8 }
  } else {
    @pears.push(Life { born: date_after(edit rng, start_of(era), 28, 38) })
    @pear_dies = start_of(era) + between(edit rng, 180, 380)
  }
}

pub fn Homestead.forget_before(edit self, year: F32) {
  claim every later: F32 {
    if later >= year { @agrees(old self, later) }
  }

  @rooms.retain(room => not room.building.life.is_gone(year, room.building.lingers()))
  while @pears.size > 1 and @pears[0].is_gone(year, stump_years) { _ = @pears.remove(0) }
}

spec fn Homestead.shows_room(self, sight: Room, year: F32) -> Bool {
  any room in @rooms {
    room.part == sight.part and room.building.is_seen_as(sight.building, year)
  }
}

spec fn Homestead.shows_pear(self, sight: Life, year: F32) -> Bool {
  sight.is_there(year, stump_years) and any pear in @pears { identical(sight, pear.as_of(year)) }
}

pub spec fn Homestead.agrees(self, other: Homestead, year: F32) -> Bool {
  (every sight: Room { @shows_room(sight, year) == other.shows_room(sight, year) })
    and every sight: Life { @shows_pear(sight, year) == other.shows_pear(sight, year) }
}
