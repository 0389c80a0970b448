// Tries every permitted way of pausing, to see whether one gives a faster rhythm.
import ./columns { pattern_of }
import ./fastest { Searches, is_fastest }
import ./recipe { Pauses, Recipe, Step, Wait, are_permitted, keeps_limits, max_pause, max_steps }
import ./schedule { Rhythm, beats, is_faster }

// A way of pausing, and the fastest rhythm that it allows.
pub data Trial { pauses: Pauses, rhythm: Rhythm }

// `all` has the fastest first, and of equals the one that pauses least. It includes `unpaused`.
pub data Trials { unpaused: Trial, all: List<Trial>, proposal: Trial? }

pub fn try_pauses(recipe: Recipe) -> Trials {
  claim every trial in result.all { is_sound(recipe, trial) }
  claim result.unpaused.pauses.is_empty() and is_sound(recipe, result.unpaused)
  claim if result.proposal is some(proposal) {
    is_sound(recipe, proposal) and beats(proposal.rhythm, result.unpaused.rhythm)
  }

  // The harm: material is left standing at a place where the engineer never said that it could be.
  claim if result.proposal is some(proposal) {
    every step in proposal.pauses { step < recipe.waits.size and recipe.waits[step] > 0 }
  }

  var searches = Searches()
  unpaused = run_trial(recipe, [], edit searches)
  var all = List<Trial>()
  for pauses in permitted_pauses(recipe.waits) {
    all.push(run_trial(recipe, pauses, edit searches))
  }

  all.sort_with((one, other) => is_faster(one.rhythm, other.rhythm))
  Trials {
    unpaused,
    all,
    proposal: all.first_where(trial => is_faster(trial.rhythm, unpaused.rhythm)),
  }
}

// The pauses are permitted, and the rhythm is the fastest that's safe with just those pauses.
pub spec fn is_sound(recipe: Recipe, trial: Trial) -> Bool {
  keeps_limits(trial.pauses, recipe.waits)
    and is_fastest(pattern_of(recipe, trial.pauses), trial.rhythm)
}

fn run_trial(recipe: Recipe, pauses: Pauses, edit searches: Searches) -> Trial {
  proved require keeps_limits(pauses, recipe.waits)
  claim result.pauses == pauses and is_sound(recipe, result)

  Trial { pauses, rhythm: searches.best_rhythm(pattern_of(recipe, pauses)) }
}

// Every permitted way of pausing, shortest first, beginning with no pause at all.
fn permitted_pauses(waits: [Wait]) -> List<Pauses> {
  claim every pauses in result { keeps_limits(pauses, waits) }

  var found: List<Pauses> = [[]], next = 0
  while found.get(next) is some(shorter) and shorter.size < max_pause {
    found.append(one_step_longer(shorter, waits))
    next += 1
  }

  found
}

// Pauses are only added at or after the last one, so that no way is listed twice.
fn one_step_longer(pauses: Pauses, waits: [Wait]) -> List<Pauses> {
  require pauses.size < max_pause
  claim every longer in result { keeps_limits(longer, waits) }

  var found = List<Pauses>()
  for step in (pauses.last() else 0)..max_steps {
    longer = Pauses(pauses + [Step(step)])
    if are_permitted(longer, waits) { found.push(longer) }
  }

  found
}
