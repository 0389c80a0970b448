// Tries every permitted way of pausing, to see whether one gives a faster rhythm.
import ./columns { occupies, pattern_of }
import ./fastest { Searches, is_fastest }
import ./pattern { max_span }
import ./recipe { Pauses, Recipe, Step, Wait, max_pause, max_steps }
import ./schedule { Rhythm, beats, is_faster, is_safe, pace_is_ordered }
import ./timetable { are_permitted, keeps_limits, time_of }

part proofs/trials

// A way of pausing, and the fastest rhythm that it allows.
pub data Trial { pauses: Pauses, rhythm: Rhythm }

// `all` has the fastest first, and of equals the one that pauses least. It includes `unpaused`.
// The waits at several places may add up to more than `max_pause`, and then it isn't complete.
pub data Trials { unpaused: Trial, all: List<Trial>, proposal: Trial?, is_complete: Bool }

pub fn try_pauses(recipe: Recipe) -> Trials {
  claim every trial in result.all { is_sound(recipe, trial) }
  claim tries_every_way(recipe, result.all)
  claim result.unpaused.pauses.is_empty() and is_sound(recipe, result.unpaused)
  claim if result.proposal is some(proposal) {
    is_sound(recipe, proposal) and beats(proposal.rhythm, result.unpaused.rhythm)
  }

  claim is_ranked(result.all)
  claim if result.proposal is some(proposal) { result.all.first() == proposal }

  // If nothing is proposed then no pause of up to `max_pause` steps helps, and otherwise none helps
  // more, with any safe rhythm.
  claim is_unbeaten(recipe, (result.proposal else result.unpaused).rhythm)

  // The harm: material is left standing at a place where the engineer never said that it could be.
  claim if result.proposal is some(proposal) {
    every step in proposal.pauses { step < recipe.waits.size and recipe.waits[step] > 0 }
  }

  // The harm: the engineer is told that no pause helps, when one that they permit was never tried.
  // These lists have no limit on their size.
  claim every pauses: List<Step> {
    if result.is_complete and keeps_limits(pauses, recipe.waits) { pauses.size <= max_pause }
  }

  var searches = Searches()
  unpaused = run_trial(recipe, [], edit searches)
  all = ranked(run_trials(recipe, edit searches))
  proposal: Trial? = if is_faster(all[0].rhythm, unpaused.rhythm) { all[0] } else { none }
  proof none_is_missed(recipe, all, (proposal else unpaused).rhythm)
  if proposal is some(best) {
    proof pauses_where_it_can_wait(best.pauses, recipe.waits)
  }

  prove every pauses: List<Step> {
    if keeps_limits(pauses, recipe.waits) { pauses.size <= recipe.waits.sum() }
  } by {
    waits_add_up(pauses, recipe.waits, max_steps)
  }

  Trials { unpaused, all, proposal, is_complete: recipe.waits.sum() <= max_pause }
}

// The pauses are permitted, and the rhythm is the fastest that's safe with just those pauses.
pub spec fn is_sound(recipe: Recipe, trial: Trial) -> Bool {
  keeps_limits(trial.pauses, recipe.waits)
    and is_fastest(pattern_of(recipe, trial.pauses), trial.rhythm)
}

// No permitted way of pausing is missing, though its steps may be written in another order.
spec fn tries_every_way(recipe: Recipe, trials: [Trial]) -> Bool {
  every pauses: Pauses {
    if keeps_limits(pauses, recipe.waits) {
      any trial in trials { is_permutation(trial.pauses, pauses) }
    }
  }
}

// No rhythm that's safe with any permitted way of pausing is faster than this one.
spec fn is_unbeaten(recipe: Recipe, rhythm: Rhythm) -> Bool {
  every pauses: Pauses {
    every rival: Rhythm {
      if keeps_limits(pauses, recipe.waits) and is_safe(pattern_of(recipe, pauses), rival) {
        not beats(rival, rhythm)
      }
    }
  }
}

spec fn outranks(one: Trial, other: Trial) -> Bool {
  beats(one.rhythm, other.rhythm)
    or (not beats(other.rhythm, one.rhythm) and one.pauses.size < other.pauses.size)
}

spec fn is_ranked(trials: [Trial]) -> Bool {
  every later in 0..trials.size {
    every earlier in 0..later { not outranks(trials[later], trials[earlier]) }
  }
}

fn ranked(take trials: List<Trial>) -> List<Trial> {
  claim is_permutation(result, old trials) and is_ranked(result)

  trials.sort_with((one, other) => comes_first(one, other))
  trials
}

fn comes_first(one: Trial, other: Trial) -> Bool {
  claim never panics
  claim result == outranks(one, other)

  if is_faster(other.rhythm, one.rhythm) { return false }
  is_faster(one.rhythm, other.rhythm) or one.pauses.size < other.pauses.size
}

fn run_trials(recipe: Recipe, edit searches: Searches) -> List<Trial> {
  claim every trial in result { is_sound(recipe, trial) }
  claim tries_every_way(recipe, result)

  ways = permitted_pauses(recipe.waits)
  var trials = List<Trial>()
  for at, pauses in ways {
    invariant trials.size == at and every done in 0..at { trials[done].pauses == ways[done] }

    trials.push(run_trial(recipe, pauses, edit searches))
  }

  prove every pauses: Pauses {
    if keeps_limits(pauses, recipe.waits) {
      any trial in trials { is_permutation(trial.pauses, pauses) }
    }
  } by {
    in_order = Pauses(pauses.sorted())
    prove is_candidate(in_order, recipe.waits) and ways.has(in_order)
  }

  trials
}

fn run_trial(recipe: Recipe, pauses: Pauses, edit searches: Searches) -> Trial {
  proved require keeps_limits(pauses, recipe.waits)
  claim result.pauses == pauses and is_sound(recipe, result)

  Trial { pauses, rhythm: searches.best_rhythm(pattern_of(recipe, pauses)) }
}

// Every permitted way of pausing, shortest first, beginning with no pause at all.
pub fn permitted_pauses(waits: [Wait]) -> List<Pauses> {
  claim every pauses in result { keeps_limits(pauses, waits) }
  claim every pauses: Pauses {
    if is_candidate(pauses, waits) { result.has(pauses) }
  }

  var found: List<Pauses> = [[]], longest: List<Pauses> = [[]]
  for length in 0..max_pause {
    invariant every pauses in found { keeps_limits(pauses, waits) }
    invariant every pauses in longest { pauses.size == length }
    invariant every pauses: Pauses {
      if is_candidate(pauses, waits) and pauses.size == length { longest.has(pauses) }
    }

    invariant every pauses: Pauses {
      if is_candidate(pauses, waits) and pauses.size <= length { found.has(pauses) }
    }

    var longer = List<Pauses>()
    for at, shorter in longest {
      invariant every pauses in longer { keeps_limits(pauses, waits) and pauses.size == length + 1 }
      invariant every done in longest[..at] {
        every pauses: Pauses {
          if is_candidate(pauses, waits) and extends(pauses, done) { longer.has(pauses) }
        }
      }

      longer.append(one_step_longer(shorter, waits))
    }

    prove every pauses: Pauses {
      if is_candidate(pauses, waits) and pauses.size == length + 1 { longer.has(pauses) }
    } by {
      shorter = Pauses(pauses[..length])
      prove is_candidate(shorter, waits) and longest.has(shorter)
      prove extends(pauses, shorter)
    }

    found.extend(longer)
    longest = longer
  }

  found
}

// A way of pausing is written with its steps in order.
spec fn is_candidate(pauses: [Step], waits: [Wait]) -> Bool {
  keeps_limits(pauses, waits) and every at in 1..pauses.size { pauses[at - 1] <= pauses[at] }
}

// Pauses are only added at or after the last one, so that no way is listed twice.
fn one_step_longer(pauses: Pauses, waits: [Wait]) -> List<Pauses> {
  require pauses.size < max_pause
  claim every longer in result {
    keeps_limits(longer, waits) and longer.size == pauses.size + 1
  }

  claim every longer: Pauses {
    if is_candidate(longer, waits) and extends(longer, pauses) { result.has(longer) }
  }

  var found = List<Pauses>()
  for step in (pauses.last() else 0)..max_steps {
    invariant every way: Pauses {
      if is_candidate(way, waits) and extends(way, pauses) and way[pauses.size] < step {
        found.has(way)
      }
    }

    longer = Pauses(pauses + [Step(step)])
    if are_permitted(longer, waits) { found.push(longer) }
  }

  found
}

spec fn extends(longer: Pauses, shorter: Pauses) -> Bool {
  longer.size == shorter.size + 1 and longer[..shorter.size] == shorter
}
