part of trials

// A rival's pauses were tried in some order. It can't beat that trial, which can't beat the first.
proof fn none_is_missed(recipe: Recipe, trials: [Trial], best: Rhythm) {
  require tries_every_way(recipe, trials) and is_ranked(trials) and trials.size > 0
  require every trial in trials { is_sound(recipe, trial) }
  require not beats(trials[0].rhythm, best)
  claim is_unbeaten(recipe, best)

  prove every pauses: Pauses {
    every rival: Rhythm {
      if keeps_limits(pauses, recipe.waits) and is_safe(pattern_of(recipe, pauses), rival) {
        not beats(rival, best)
      }
    }
  } by {
    if trials.first_where(trial => is_permutation(trial.pauses, pauses)) is some(trial) {
      order_is_ignored(recipe, trial.pauses, pauses)
      pace_is_ordered(rival, trial.rhythm, best)
      pace_is_ordered(trial.rhythm, trials[0].rhythm, best)
    }
  }
}

proof fn order_is_ignored(recipe: Recipe, one: Pauses, other: Pauses) {
  require is_permutation(one, other)
    and keeps_limits(one, recipe.waits)
    and keeps_limits(other, recipe.waits)
  claim every rhythm: Rhythm {
    is_safe(pattern_of(recipe, one), rhythm) == is_safe(pattern_of(recipe, other), rhythm)
  }

  prove every row in 0..recipe.rows.size {
    every time in 0..2 * max_span {
      occupies(recipe, one, row, time) == occupies(recipe, other, row, time)
    }
  }
}

proof fn pauses_where_it_can_wait(pauses: Pauses, waits: [Wait]) {
  require keeps_limits(pauses, waits)
  claim every step in pauses { step < waits.size and waits[step] > 0 }
}

// A step is put off by no more than all the waits before it.
proof fn waits_add_up(pauses: [Step], waits: [Wait], step: Int) {
  require 0 <= step <= max_steps
  claim if keeps_limits(pauses, waits) {
    time_of(pauses, step) <= step + waits[..min(step, waits.size)].sum()
  }

  if step > 0 { waits_add_up(pauses, waits, step - 1) }
}
