// One problem, from when it's dealt until it's marked.
import json { Json }
import ./diagnosis
import ./problem { Answer, Item, Problem, judge }
import ./working { Slip }

pub type Round {
  pub readonly problem: Problem,
  pub readonly focus: Slip? = none,
  pub readonly is_hinted: Bool = false,
  // What her answer put in the slot, once she has given it.
  pub readonly filler: Item? = none,
}

pub Round is Json

pub fn Round.new(take problem: Problem, focus: Slip? = none) -> Round { Round { problem, focus } }

pub type Move = ask_for_hint | answer(Answer)

// What's remembered of a marked round. `traps` has the slips that she had the chance to make.
pub data Mark { lateness: Int, is_hinted: Bool, slips: List<Slip>, traps: List<Slip> }
pub Mark is Json

pub fn Mark.fits(self) -> Bool { judge(@lateness) is :fits(_) }

// Returns the mark if this is the move that ends the round.
pub fn Round.make(edit self, move: Move) -> Mark? {
  claim if old @filler is not none { result is none and identical(self, old self) }
  claim if old @is_hinted { @is_hinted }
  claim if result is some(mark) { mark.is_hinted == old @is_hinted }

  if @filler is not none { return none }
  match move {
    :ask_for_hint => @is_hinted = true
    :answer(answer) => @filler = @problem.fill(answer)
  }

  @mark()
}

pub fn Round.mark(self) -> Mark? {
  lateness = @problem.lateness(try @filler)
  slips = diagnosis.diagnose(@problem, lateness)?.slips else []
  Mark { lateness, is_hinted: @is_hinted, slips, traps: diagnosis.traps(@problem) }
}
