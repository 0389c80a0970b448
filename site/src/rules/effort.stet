// Whether the tests of pauses or of units are sure to be quick enough to run between two edits.
import ./columns { pattern_in_use, pattern_of }
import ./pattern { Pattern }
import ./recipe { Recipe, max_pause }
import ./trials { permitted_pauses }

// So many states, in all of the searches, take a few hundredths of a second.
const quick_states = 6144

// Even a search of one state takes about as long as this many more would.
const states_to_begin = 32

pub fn are_pauses_quick(recipe: Recipe) -> Bool {
  pattern = pattern_of(recipe, [])
  steps = reach(pattern) + min(recipe.waits.sum(), max_pause)
  is_quick(permitted_pauses(recipe.waits).size, most_states(steps, least_gap(pattern)))
}

pub fn are_units_quick(recipe: Recipe) -> Bool {
  is_quick(recipe.rows.size, most_states(reach(pattern_in_use(recipe)), 1))
}

fn is_quick(searches: Int, states: Int) -> Bool {
  searches * max(states, states_to_begin) <= quick_states
}

// The most steps from a row's first cell to its last.
fn reach(pattern: Pattern) -> Int { pattern.rows.map(row => row.reach()).max() else 0 }

// No gap is shorter than the longest visit to a row's only unit, and no pause shortens a visit.
// That saves little once a row has several units, since every set of earlier starts is then worked
// out.
fn least_gap(pattern: Pattern) -> Int {
  var longest = 1
  for row in pattern.rows {
    if row.count > 1 { return 1 }
    var visit = 0
    for is_used in row.cells {
      visit = if is_used { visit + 1 } else { 0 }
      longest = max(longest, visit)
    }
  }

  longest
}

// There's at most a state for each way in which batches can have started within so many steps.
fn most_states(steps: Int, gap: Int) -> Int {
  var ways = List.filled(gap, 1)
  for age in gap..steps { ways.push(ways[age - 1] + ways[age - gap]) }
  ways[ways.size - 1]
}

expect most_states(0, 1) == 1 and most_states(14, 1) == 8192 and most_states(7, 3) == 6
