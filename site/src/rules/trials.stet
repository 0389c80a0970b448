// Tries every permitted way of pausing, to see whether one gives a faster rhythm.
import ./columns { pattern_of }
import ./fastest { fastest }
import ./graph { State, first_state }
import ./recipe { Pauses, Recipe, Step, Wait, are_permitted, keeps_limits, max_pause, max_steps }
import ./schedule { Rhythm, is_faster }

// A way of pausing, and the fastest rhythm that it allows.
pub data Trial { pauses: Pauses, rhythm: Rhythm }

// `all` has the fastest first, and of equals the one that pauses least. It includes `unpaused`.
pub data Trials { unpaused: Trial, all: List<Trial>, proposal: Trial? }

pub fn try_pauses(recipe: Recipe) -> Trials {
  claim every trial in result.all { keeps_limits(trial.pauses, recipe.waits) }
  claim result.unpaused.pauses.is_empty()
  claim if result.proposal is some(proposal) {
    keeps_limits(proposal.pauses, recipe.waits)
      and is_faster(proposal.rhythm, result.unpaused.rhythm)
  }

  // The harm: material is left standing at a place where the engineer never said that it could be.
  claim if result.proposal is some(proposal) {
    every step in proposal.pauses { step < recipe.waits.size and recipe.waits[step] > 0 }
  }

  var known = Map<State, Rhythm>()
  unpaused = Trial { pauses: [], rhythm: best_rhythm(recipe, [], edit known) }
  var all = List<Trial>()
  for pauses in permitted_pauses(recipe.waits) {
    all.push(Trial { pauses, rhythm: best_rhythm(recipe, pauses, edit known) })
  }

  all.sort_with((one, other) => is_faster(one.rhythm, other.rhythm))
  Trials {
    unpaused,
    all,
    proposal: all.first_where(trial => is_faster(trial.rhythm, unpaused.rhythm)),
  }
}

// Many ways of pausing forbid the same gaps, and those only have to be searched once.
fn best_rhythm(recipe: Recipe, pauses: Pauses, edit known: Map<State, Rhythm>) -> Rhythm {
  proved require keeps_limits(pauses, recipe.waits)

  pattern = pattern_of(recipe, pauses)
  forbidden = first_state(pattern)
  if known.get(forbidden) is some(rhythm) { return rhythm }
  rhythm = fastest(pattern).rhythm
  known[forbidden] = rhythm
  rhythm
}

// Every permitted way of pausing, shortest first, beginning with no pause at all.
fn permitted_pauses(waits: [Wait]) -> List<Pauses> {
  claim every pauses in result { keeps_limits(pauses, waits) }

  var found: List<Pauses> = [[]], next = 0
  while found.get(next) is some(shorter) and shorter.size < max_pause {
    found.append(one_step_longer(shorter, waits))
    next += 1
  }

  found
}

// Pauses are only added at or after the last one, so that no way is listed twice.
fn one_step_longer(pauses: Pauses, waits: [Wait]) -> List<Pauses> {
  require pauses.size < max_pause
  claim every longer in result { keeps_limits(longer, waits) }

  var found = List<Pauses>()
  for step in (pauses.last() else 0)..max_steps {
    longer = Pauses(pauses + [Step(step)])
    if are_permitted(longer, waits) { found.push(longer) }
  }

  found
}
