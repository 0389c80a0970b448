// Tries one more unit in each row, to see which would raise the output most.
import ./columns { pattern_in_use }
import ./fastest { Searches, is_fastest }
import ./pattern { Count, max_units }
import ./recipe { Recipe, has_paint, max_steps }
import ./schedule { Rhythm, beats, is_faster }

// A row, how many units it would then have, and the fastest rhythm that this allows.
pub data Addition { row: Size, count: Count, rhythm: Rhythm }

// The greatest gain comes first, and ties are in the grid's order.
pub fn try_units(recipe: Recipe) -> List<Addition> {
  claim every addition in result { is_sound(recipe, addition) }
  claim every row in 0..recipe.rows.size {
    can_grow(recipe, row) == any addition in result { addition.row == row }
  }

  claim is_ranked(result)

  var searches = Searches(), found = List<Addition>()
  for row, present in recipe.rows {
    invariant is_in_grid_order(found)
      and every it in found { it.row < row and is_sound(recipe, it) }
    invariant every done in 0..row {
      can_grow(recipe, done) == any it in found { it.row == done }
    }

    if present.count == max_units or not present.steps.any(step => step < recipe.step_count()) {
      continue
    }

    count = Count(present.count + 1)
    rhythm = searches.best_rhythm(pattern_in_use(with_count(copy recipe, row, count)))
    found.push(Addition { row, count, rhythm })
  }

  ranked(found)
}

fn ranked(take additions: List<Addition>) -> List<Addition> {
  proved require is_in_grid_order(additions)
  claim is_permutation(result, old additions) and is_ranked(result)

  additions.sort_with((one, other) => is_faster(one.rhythm, other.rhythm))
  additions
}

spec fn is_in_grid_order(additions: [Addition]) -> Bool {
  every later in 0..additions.size {
    every earlier in 0..later { additions[earlier].row < additions[later].row }
  }
}

// This is the edit that "Add" makes.
fn with_count(take recipe: Recipe, row: Size, count: Count) -> Recipe {
  recipe.set_count(row, count)
  recipe
}

spec fn can_grow(recipe: Recipe, row: Int) -> Bool {
  any step in 0..max_steps {
    has_paint(recipe, row, step) and recipe.rows[row].count < max_units
  }
}

// It's for just one more unit, and its rhythm is the fastest that's safe once that has been added.
spec fn is_sound(recipe: Recipe, addition: Addition) -> Bool {
  Addition { row, count, rhythm } = addition
  row < recipe.rows.size
    and count == recipe.rows[row].count + 1
    and is_fastest(pattern_in_use(with_count(recipe, row, count)), rhythm)
}

spec fn outranks(one: Addition, other: Addition) -> Bool {
  beats(one.rhythm, other.rhythm) or (not beats(other.rhythm, one.rhythm) and one.row < other.row)
}

spec fn is_ranked(additions: [Addition]) -> Bool {
  every later in 0..additions.size {
    every earlier in 0..later { outranks(additions[earlier], additions[later]) }
  }
}

// The first of the additions, if it gains anything on the best rhythm that there is now.
pub fn proposal(additions: [Addition], best: Rhythm) -> Addition? {
  claim if result is some(first) { additions.first() == first and beats(first.rhythm, best) }

  // The harm: the engineer is told that no single unit helps, when one would.
  claim if result is none and is_ranked(additions) {
    every addition in additions { not beats(addition.rhythm, best) }
  }

  first = try additions.first()
  if is_faster(first.rhythm, best) { first } else { none }
}
