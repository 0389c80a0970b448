// Lays a recipe out in time, with its pauses between its steps.
import ./pattern { Pattern, Row }
import ./recipe { Pauses, Recipe, Step, Unit }

// One step of time, in which the batch either does a step of its recipe or waits after one.
pub type Column = work(step: Step) | pause(after: Step)

pub fn columns(recipe: Recipe, pauses: Pauses) -> List<Column> {
  claim every column in result {
    if column is :pause(after) { pauses.has(after) }
  }

  var found = List<Column>()
  for step in 0..recipe.step_count() {
    found.push(:work(step))
    for after in pauses {
      if after == step { found.push(:pause(step)) }
    }
  }

  found
}

// A unit that the batch needs on both sides of a pause is still full of it, and so can't be lent to
// another batch meanwhile.
pub fn is_busy(unit: Unit, column: Column) -> Bool {
  match column {
    :work(step) => unit.steps.has(step)
    :pause(after) => unit.steps.has(after) and unit.steps.any(step => step == after + 1)
  }
}

pub fn pattern_of(recipe: Recipe, pauses: Pauses) -> Pattern {
  laid_out = columns(recipe, pauses)
  Pattern { rows: recipe.units.map(unit => Row(laid_out.map(column => is_busy(unit, column)))) }
}
