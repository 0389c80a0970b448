// The tests of pauses and of units. Each takes many searches, so on a large grid they run in a
// worker, and their answer is none until it arrives.
import worker
import ./rules/additions { Addition, try_units }
import ./rules/effort { are_pauses_quick, are_units_quick }
import ./rules/recipe { Recipe }
import ./rules/tanks { Tanks, tanks_needed }
import ./rules/trials { Trials, try_pauses }
import ./study

// A worker that's stopped can keep its core for a while, so none is started in the middle of a
// drag.
const settle_time = 200ms

// An answer is kept with the recipe that it's for, and so can't be shown for another.
data Late<T> { recipe: Recipe, answer: T }

var late_trials: Late<Trials>? = none
var late_additions: Late<List<Addition>>? = none

// Putting a pause to use changes no trial, so it doesn't start them again.
live unpaused = without_pauses(study.recipe)

pub live trials: Trials? = if are_pauses_quick(@unpaused) {
  try_pauses(@unpaused)
} else if @late_trials is some(late) and late.recipe == @unpaused {
  late.answer
} else {
  none
}

pub live additions: List<Addition>? = if are_units_quick(study.recipe) {
  try_units(study.recipe)
} else if @late_additions is some(late) and late.recipe == study.recipe {
  late.answer
} else {
  none
}

// The spare tanks that the proposed pause would need for its own best rhythm.
pub live proposed_tanks: List<Tanks> = if @trials?.proposal is some(proposal) {
  tanks_needed(study.recipe, proposal.pauses, proposal.rhythm)
} else {
  []
}

fn without_pauses(take recipe: Recipe) -> Recipe {
  recipe.use_pauses([])
  recipe
}

// If no worker can be loaded, a slow answer is better than none.
task test_pauses {
  restart on @unpaused

  if @trials is not none { return }
  await sleep(settle_time)
  recipe = @unpaused
  answer = (await worker.run(() => try_pauses(recipe))) else try_pauses(recipe)
  @late_trials = Late { recipe, answer }
}

task test_units {
  restart on study.recipe

  if @additions is not none { return }
  await sleep(settle_time)
  recipe = study.recipe
  answer = (await worker.run(() => try_units(recipe))) else try_units(recipe)
  @late_additions = Late { recipe, answer }
}
