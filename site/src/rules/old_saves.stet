// Makes up for what earlier versions of the page saved. Nothing here changes what's done with a
// drill that this version played.
import ./diagnosis
import ./problem { Problem }
import ./round { Mark, Round }
import ./slips { Theory }

// A round that an earlier version put on air didn't keep the plans that it had on standby.
pub fn has_lost_its_plans(round: Round) -> Bool {
  round.on_air is not none and round.standby_plans.is_empty()
}

// Works those plans out from the ones that are left. Only the first can be missing, and only after
// a second overrun.
pub fn recover_plans(take left: List<Problem>) -> List<Problem> {
  earliest = copy left[0]
  if earliest.before is [guest, overrun] {
    left.insert(0, Problem { ..earliest, before: [guest], gap: earliest.gap + overrun.length })
  }

  left
}

// An earlier version may have blamed other slips than `found` does, and set her practice for those.
// If the `saved` mark names any that give her answer, they stay her lesson.
pub fn recover_theory(round: Round, saved: read Mark?, take found: Theory) -> Theory {
  named = saved?.slips else return found
  if named == found.slips { return found }

  plan = round.plan_she_used()
  filler = round.filler else panic("a slip is only found in an answer")
  diagnosis.find_likeliest(plan, [named], plan.lateness(filler)) else found
}
