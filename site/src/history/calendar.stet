// The calendar years that the storm's eras stand for.

pub const first_year = 1600
pub const era_years = 50

pub fn year_of(era: Int) -> Int { first_year + era * era_years }

// History keeps its dates as floats, and rounding never puts two eras out of order.
pub proof fn keeps_order(first: Size, era: Size, last: Size) {
  require first <= era <= last
  claim F32(year_of(first)) <= F32(year_of(era)) <= F32(year_of(last))
}
