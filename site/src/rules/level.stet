// A presenter's level is the slot that the station trusts her with.
pub table Level | title: Str   | brings: Str {
  overnights    | "Overnights" | "One song and an ident"
  weekends      | "Weekends"   | "Crossfades and trails"
  afternoons    | "Afternoons" | "Guests overrun, live"
  drivetime     | "Drivetime"  | "More songs, less time"
  breakfast     | "Breakfast"  | "Guests overrun twice"
}

pub fn Level.number(self) -> Int { Int(self) + 1 }

pub fn Level.reaches(self, other: Level) -> Bool { @number() >= other.number() }
