// What each kind of grid may hold.
import ./bands { People, Residents }
import ./grid { Rule }
import ./levels { Decibels, GivenLevel, Level, max_level, silence }

pub data ResidentRule {}

pub ResidentRule is Rule {
  Value = People
  Cell = Residents

  fn expected(self) -> Text { "a number of residents from 0 to 4,000,000" }

  // Population grids use "no data" for the places where nobody lives.
  fn absent(self) -> Residents { 0 }

  fn cell(self, people: People) -> Residents? {
    claim if 0 <= people <= 4_000_000 {
      result is some(millionths) and millionths == people.units
    } else {
      result is none
    }

    if 0 <= people <= 4_000_000 { people.units } else { none }
  }

  fn small_cell(self, units: i32) -> Residents? {
    if units >= 0 { Int(units) } else { none }
  }
}

pub data LevelRule { in_gaps: Level }

pub fn LevelRule.new(gaps_db: GivenLevel?) -> LevelRule {
  // No data is a gap, unless the study says what level to assume.
  claim result.absent() == if gaps_db is some(level) { level.units } else { levels.gap }

  LevelRule { in_gaps: if gaps_db is some(level) { i16(level.units) } else { levels.gap } }
}

pub LevelRule is Rule {
  Value = Decibels
  Cell = Level

  fn expected(self) -> Text { "a level from -200 to 200 dB" }

  fn absent(self) -> Level { @in_gaps }

  fn cell(self, decibels: Decibels) -> Level? {
    claim if -200 <= decibels <= 200 {
      result is some(level) and level == decibels.units
    } else {
      result is none
    }

    if silence <= decibels.units <= max_level { i16(decibels.units) } else { none }
  }

  fn small_cell(self, units: i32) -> Level? {
    if silence <= units <= max_level { i16(units) } else { none }
  }
}

pub data AreaRule {}

// An area's values keep some places, so that 0.5 is refused and not rounded.
pub type Flag = Decimal(3)

pub AreaRule is Rule {
  Value = Flag
  Cell = u8

  fn expected(self) -> Text { "0 or 1" }

  fn absent(self) -> u8 { 0 }

  fn cell(self, flag: Flag) -> u8? {
    claim (result == 1) == (flag == 1) and (result is none) == (flag != 0 and flag != 1)

    if flag == 0 { 0 } else if flag == 1 { 1 } else { none }
  }

  fn small_cell(self, units: i32) -> u8? {
    if (units == 0) | (units == 1000) { u8(min(units, 1)) } else { none }
  }
}

// The vector code is given the same rules as the plain reader.
pub proof fn small_cells_agree(units: i32, for_levels: LevelRule) {
  claim ResidentRule {}.small_cell(units) == ResidentRule {}.cell(People.units(units))
  claim for_levels.small_cell(units) == for_levels.cell(Decibels.units(units))
  claim AreaRule {}.small_cell(units) == AreaRule {}.cell(Flag.units(units))
}
