// Makes up for what earlier versions of the page saved. Nothing here changes what's done with a
// drill that this version played.
import ./problem { Problem }
import ./round { Round }

// A round that an earlier version put on air didn't keep the plans that it had on standby.
pub fn has_lost_its_plans(round: Round) -> Bool {
  round.on_air is not none and round.standby_plans.is_empty()
}

// Works those plans out from the ones that are left. Only the first can be missing, and only after
// a second overrun.
pub fn recover_plans(take left: List<Problem>) -> List<Problem> {
  earliest = copy left[0]
  if earliest.before is [guest, overrun] {
    left.insert(0, Problem { ..earliest, before: [guest], gap: earliest.gap + overrun.length })
  }

  left
}
