// The tests of pauses and of units. Each takes many searches, so on a large grid they run in a
// worker, and their answer is none until it arrives.
import worker
import ./rules/additions { Addition, try_units }
import ./rules/effort { are_pauses_quick, are_units_quick }
import ./rules/recipe { Recipe }
import ./rules/tanks { Tanks, tanks_needed }
import ./rules/trials { Trials, try_pauses }
import ./study

// Putting a pause to use changes no trial, so it doesn't start them again.
live unpaused = without_pauses(study.recipe)

live of_pauses = now_or_later(Tests { are_quick: are_pauses_quick, run: try_pauses }, @unpaused)
live of_units = now_or_later(Tests { are_quick: are_units_quick, run: try_units }, study.recipe)

pub live trials: Trials? = @of_pauses.answer
pub live additions: List<Addition>? = @of_units.answer

// The spare tanks that the proposed pause would need for its own best rhythm.
pub live proposed_tanks: List<Tanks> = if @trials?.proposal is some(proposal) {
  tanks_needed(study.recipe, proposal.pauses, proposal.rhythm)
} else {
  []
}

fn without_pauses(take recipe: Recipe) -> Recipe {
  recipe.use_pauses([])
  recipe
}

// A worker that's stopped can keep its core for a while, so none is started in the middle of a
// drag.
const settle_time = 200ms

// These are stored functions and not closures, so that `run` can be sent to a worker.
data Tests<T> { are_quick: fn(Recipe) -> Bool, run: fn(Recipe) -> T }

// An answer is kept with the recipe that it's for, and so can't be shown for another.
data Late<T> { recipe: Recipe, answer: T }

helper now_or_later<T: Owned + Copy>(tests: Tests<T>, recipe: Recipe) {
  var late: Late<T>? = none

  pub live answer: T? = if tests.are_quick(recipe) {
    tests.run(recipe)
  } else if @late is some(late) and late.recipe == recipe {
    late.answer
  } else {
    none
  }

  // If no worker can be loaded, a slow answer is better than none.
  task run_late {
    restart on recipe

    if @answer is not none { return }
    await sleep(settle_time)
    (run, asked) = (tests.run, recipe)
    found = (await worker.run(() => run(asked))) else run(asked)
    @late = Late { recipe: asked, answer: found }
  }
}
