// The slips that the page knows, and the places in her working where she might make them.
import json { Json }
import ./problem { Kind }

pub table Slip | label: Str {
  hundred      | "The 100-second minute"
  carry        | "The uncarried minute"
  ident        | "The forgotten ident"
  trail        | "The forgotten trail"
  fade_added   | "The added crossfade"
  fade_ignored | "The ignored crossfade"
  overrun      | "The stale plan"
  backward     | "The backward gap"
}

pub Slip is Json

pub type Step = still_to_play | count_back | slot_start | gap

// Every choice of lines from her working, with the likeliest places for a slip first.
pub table Lines     | still_to_play: Bool | count_back: Bool | slot_start: Bool | gap: Bool {
  second            | false               | true             | false            | false
  fourth            | false               | false            | false            | true
  first             | true                | false            | false            | false
  third             | false               | false            | true             | false
  every_line        | true                | true             | true             | true
  second_and_fourth | false               | true             | false            | true
  first_and_third   | true                | false            | true             | false
  first_and_second  | true                | true             | false            | false
  first_and_fourth  | true                | false            | false            | true
  second_and_third  | false               | true             | true             | false
  third_and_fourth  | false               | false            | true             | true
  all_but_first     | false               | true             | true             | true
  all_but_second    | true                | false            | true             | true
  all_but_third     | true                | true             | false            | true
  all_but_fourth    | true                | true             | true             | false
}

pub fn Lines.has(self, step: Step) -> Bool {
  match step {
    :still_to_play => @still_to_play
    :count_back => @count_back
    :slot_start => @slot_start
    :gap => @gap
  }
}

pub proof fn any_lines_can_be_blamed(slipped_in: [Step]) {
  claim slipped_in.is_empty() or any lines: Lines {
    every step: Step { lines.has(step) == slipped_in.has(step) }
  }
}

// A dealt problem has at most two crossfades: one into a song, and one into the trail or the ident.
pub type Crossfades = both | into_song | into_station_item

pub fn Crossfades.has(self, into: Kind) -> Bool {
  match self {
    :both => true
    :into_song => into == :song
    :into_station_item => into != :song
  }
}

pub type Overruns = latest | both | earlier

// A guess at how someone worked: which slips she made, and at which of her chances. A slip between
// the columns is made on `lines`, one with a crossfade at `crossfades`, and a stale plan misses
// `overruns`.
pub data Theory {
  slips: List<Slip> = [],
  lines: Lines = :every_line,
  crossfades: Crossfades = :both,
  overruns: Overruns = :latest,
}
