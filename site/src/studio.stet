// The page's state. The whole drill is saved, down to the open problem and whether she has seen
// its hint, so neither a reload nor a second tab gives her a fresh try.
import storage
import ./rules/drill { opening }
import ./rules/round { Move }

live saved = storage.slot("drill", opening())

pub live now = @saved.value

pub fn make(move: Move) {
  // Another tab may have dealt a problem that this one hasn't shown yet.
  shown = copy @now.round.problem
  @saved.change(it => if it.round.problem == shown { it.make(move) })
}

pub fn deal_next() {
  seed = Random.below(1_000_000_000)
  @saved.change(it => it.deal_next(seed))
}
