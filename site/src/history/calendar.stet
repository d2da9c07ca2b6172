// The calendar years that the storm's eras stand for. An era is the fifty years that lead up to
// its flash, so a flash, and any land that its thunder has crossed, shows the end of an era.

pub const first_year = 1600
pub const era_years = 50

// The year that an era is known by, which is its last.
pub fn year_of(era: Int) -> Int { first_year + era * era_years }

// History keeps its dates as floats.
pub fn end_of(era: Int) -> F32 { F32(year_of(era)) }
pub fn start_of(era: Int) -> F32 { end_of(era - 1) }

expect (start_of(1), end_of(1), year_of(1)) == (1600, 1650, 1650)

// Rounding never puts two eras out of order.
pub proof fn keeps_order(first: Size, era: Size, last: Size) {
  require first <= era <= last
  claim end_of(first) <= end_of(era) <= end_of(last)
}
