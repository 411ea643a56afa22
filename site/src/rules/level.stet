import ./problem { Length }

// A presenter's level is the slot that the station trusts her with.
pub table Level | title: Str   | brings: Str {
  overnights    | "Overnights" | "One song and an ident"
  weekends      | "Weekends"   | "Crossfades and trails"
  afternoons    | "Afternoons" | "Guests overrun, live"
  drivetime     | "Drivetime"  | "More songs, less time"
  breakfast     | "Breakfast"  | "Guests overrun twice"
}

pub fn Level.number(self) -> Int { Int(self) + 1 }

pub fn Level.reaches(self, other: Level) -> Bool { @number() >= other.number() }

// How many seconds a guest has left when she hears of the first overrun. At breakfast, the second
// overrun then buys her more.
pub table notice(level: Level) -> Length {
  :breakfast => 14
  :drivetime => 45
  else       => 75
}

pub const fits_per_level = 3

// The ladder has three rungs for each of the five levels, and she climbs one with each fit.
pub const top_rung = 15
pub type Rung = Int where 0 <= it <= top_rung

pub table level_at(rung: Rung) -> Level {
  0..=2  => :overnights
  3..=5  => :weekends
  6..=8  => :afternoons
  9..=11 => :drivetime
  else   => :breakfast
}

// A higher rung is never a lower level.
pub proof fn levels_follow_rungs(lower: Rung, higher: Rung) {
  claim if lower <= higher { level_at(higher).reaches(level_at(lower)) }
}

// A miss costs a rung, but never a level. After a hint, the answer counts for nothing either way.
pub fn climb(rung: Rung, fits: Bool, is_hinted: Bool) -> Rung {
  claim if is_hinted { result == rung }
  claim if fits and not is_hinted { result == min(rung + 1, 15) }
  claim if not fits { result <= rung and level_at(result) == level_at(rung) }

  if is_hinted { return rung }
  if fits { return min(rung + 1, top_rung) }
  if rung > 0 and level_at(rung - 1) == level_at(rung) { rung - 1 } else { rung }
}
