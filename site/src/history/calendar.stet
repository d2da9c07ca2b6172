// The calendar years that the storm's eras stand for.

pub const first_year = 1600
pub const era_years = 50

pub fn year_of(era: Int) -> Int { first_year + era * era_years }
