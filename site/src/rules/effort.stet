// Whether the tests of pauses or of units are sure to be quick enough to run between two strokes.
import ./columns { pattern_in_use, pattern_of }
import ./pattern { Pattern }
import ./recipe { Recipe, max_pause }
import ./trials { permitted_pauses }

// So many states, in all of the searches, take a few hundredths of a second.
const quick_states = 6144

// Even a search of one state takes about as long as this many more would.
const states_to_begin = 32

pub fn are_pauses_quick(recipe: Recipe) -> Bool {
  longest_pause = min(recipe.waits.sum(), max_pause)
  is_quick(permitted_pauses(recipe.waits).size, reach(pattern_of(recipe, [])) + longest_pause)
}

pub fn are_units_quick(recipe: Recipe) -> Bool {
  is_quick(recipe.units.size, reach(pattern_in_use(recipe)))
}

// The most steps from a row's first cell to its last.
fn reach(pattern: Pattern) -> Int { pattern.rows.map(row => row.reach()).max() else 0 }

// Each step between those cells may or may not have seen a start, and so can double the states.
fn is_quick(searches: Int, steps: Int) -> Bool {
  searches * max(1 << max(steps - 1, 0), states_to_begin) <= quick_states
}
