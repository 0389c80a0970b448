// Lays a recipe out in time, with its pauses between its steps.
import ./demand { all_are_counted, is_in_order }
import ./pattern { Cells, Clash, Pattern, TimedRow, collides, needs }
import ./recipe { Pauses, Recipe, Row, Step, has_paint, has_tank }
import ./schedule { Schedule, never_overfills, never_shares, start }
import ./timetable { keeps_limits, time_of }

// One step of time, in which the batch either does a step of its recipe or waits after one.
pub type Column = work(step: Step) | pause(after: Step)

// Whether this is what the batch's timetable has it doing at this time.
spec fn is_due(pauses: Pauses, column: Column, time: Int) -> Bool {
  match column {
    :work(step) => time == time_of(pauses, step)
    :pause(after) => time_of(pauses, after) < time < time_of(pauses, after + 1)
  }
}

pub fn columns(recipe: Recipe, pauses: Pauses) -> List<Column> {
  claim result.size == time_of(pauses, recipe.waits.size + 1)
  claim every time, column in result { is_due(pauses, column, time) }
  claim every step in 0..=recipe.waits.size { result.get(time_of(pauses, step)) == :work(step) }
  claim every column in result {
    if column is :pause(after) { pauses.has(after) }
  }

  var found = List<Column>()
  for step in 0..recipe.step_count() {
    invariant found.size == time_of(pauses, step)
    invariant every done in 0..step { found.get(time_of(pauses, done)) == :work(done) }
    invariant every time, column in found { is_due(pauses, column, time) }

    found.push(:work(step))
    for at, after in pauses {
      invariant found.size == time_of(pauses, step) + 1 + pauses[..at].count(it => it == step)
      invariant every time, column in found { is_due(pauses, column, time) }

      if after == step { found.push(:pause(step)) }
    }
  }

  found
}

// A paused batch stays in the units that it was in, so they can't be lent to another meanwhile. A
// spare tank frees them, apart from any that the batch needs again straight after.
pub fn is_busy(recipe: Recipe, row: Row, column: Column) -> Bool {
  match column {
    :work(step) => row.steps.has(step)
    :pause(after) => row.steps.has(after)
      and (recipe.holder(after) == :unit or row.steps.any(step => step == after + 1))
  }
}

// Whether a batch has a unit of this row, this many steps after its start. Either it's doing a step
// that's painted there, or it's waiting after one: with no spare tank, or before another that's
// painted.
pub spec fn occupies(recipe: Recipe, pauses: Pauses, row: Int, time: Int) -> Bool {
  claim if result {
    0 <= row < recipe.rows.size and 0 <= time < time_of(pauses, recipe.waits.size + 1)
  }

  any step in 0..=recipe.waits.size {
    stays = not has_tank(recipe, step) or has_paint(recipe, row, step + 1)
    is_held = stays and time_of(pauses, step) < time < time_of(pauses, step + 1)
    has_paint(recipe, row, step) and (time == time_of(pauses, step) or is_held)
  }
}

pub fn pattern_of(recipe: Recipe, pauses: Pauses) -> Pattern {
  proved require keeps_limits(pauses, recipe.waits)
  claim never panics
  claim terminates
  claim result.rows.size == recipe.rows.size
  claim every row, timed in result.rows { timed.count == recipe.rows[row].count }
  claim every row: Int {
    every time: Int {
      needs(result, row, time) == occupies(recipe, pauses, row, time)
    }
  }

  laid_out = columns(recipe, pauses)
  var rows = List<TimedRow>()
  for at, row in recipe.rows {
    cells = Cells(laid_out.map(column => is_busy(recipe, row, column)))
    prove every time, column in laid_out {
      is_busy(recipe, row, column) == occupies(recipe, pauses, at, time)
    } by {
      busy_when_occupied(recipe, pauses, at, column, time)
    }

    rows.push(TimedRow { cells, count: row.count })
  }

  Pattern { rows }
}

proof fn busy_when_occupied(recipe: Recipe, pauses: Pauses, row: Int, column: Column, time: Int) {
  require keeps_limits(pauses, recipe.waits) and 0 <= row < recipe.rows.size
  require is_due(pauses, column, time) and time < time_of(pauses, recipe.waits.size + 1)
  claim is_busy(recipe, recipe.rows[row], column) == occupies(recipe, pauses, row, time)
}

// The pattern with the pauses that are in use.
pub fn pattern_in_use(recipe: Recipe) -> Pattern {
  claim result.rows.size == recipe.rows.size
  claim every row, timed in result.rows { timed.count == recipe.rows[row].count }
  claim every row: Int {
    every time: Int {
      needs(result, row, time) == occupies(recipe, recipe.pauses, row, time)
    }
  }

  pattern_of(recipe, recipe.pauses)
}

// Whether a batch is then doing a step that's painted in this row, and not just holding the unit.
spec fn is_at_paint(recipe: Recipe, row: Int, time: Int) -> Bool {
  any step in 0..=recipe.waits.size {
    has_paint(recipe, row, step) and time == time_of(recipe.pauses, step)
  }
}

spec fn has_one_unit(recipe: Recipe, row: Int) -> Bool { recipe.rows.get(row)?.count == 1 }

spec fn joins_paint(recipe: Recipe, row: Int, early: Int, gap: Int) -> Bool {
  has_one_unit(recipe, row)
    and is_at_paint(recipe, row, early)
    and is_at_paint(recipe, row, early + gap)
}

// The pair of cells that a gap is explained by. It has a held cell only if every pair does.
pub fn clash_to_show(recipe: Recipe, gap: Size) -> Clash? {
  claim (result is none) == not collides(pattern_in_use(recipe), gap)
  claim if result is some(clash) {
    occupies(recipe, recipe.pauses, clash.row, clash.early)
      and occupies(recipe, recipe.pauses, clash.row, clash.late)
      and clash.late - clash.early == gap
      and has_one_unit(recipe, clash.row)
  }

  claim every row: Int {
    every early: Int {
      if joins_paint(recipe, row, early, gap) {
        result is some(clash) and joins_paint(recipe, clash.row, clash.early, gap)
      }
    }
  }

  laid_out = columns(recipe, recipe.pauses)
  clashes = pattern_in_use(recipe).clashes(gap)
  painted = clashes.first_where(
    clash => laid_out[clash.early] is :work(_) and laid_out[clash.late] is :work(_)
  )

  if painted is some(clash) { clash } else { clashes.first() }
}

// The harm, in terms of the grid alone: two batches never do steps that are painted in a row of one
// unit at the same time.
pub proof fn paint_is_never_shared(
  recipe: Recipe,
  schedule: Schedule,
  row: Int,
  one: Int,
  late: Int,
  other: Int,
  early: Int,
) {
  require schedule.pattern == pattern_in_use(recipe)
    and has_one_unit(recipe, row)
    and 0 <= one < other
  require has_paint(recipe, row, late) and has_paint(recipe, row, early)
  claim start(schedule.rhythm, one) + time_of(recipe.pauses, late)
    != start(schedule.rhythm, other) + time_of(recipe.pauses, early)

  never_shares(
    schedule,
    row,
    start(schedule.rhythm, one) + time_of(recipe.pauses, late),
    one,
    other,
  )
}

// The harm: a batch is waiting with no spare tank to go to, and another is let into the unit that
// it was last in, whether to work or to wait.
pub proof fn waiting_batch_is_left_alone(
  recipe: Recipe,
  schedule: Schedule,
  row: Int,
  step: Int,
  waiting: Int,
  other: Int,
  time: Int,
) {
  require schedule.pattern == pattern_in_use(recipe) and has_one_unit(recipe, row)
  require waiting >= 0 and other >= 0 and waiting != other
  require has_paint(recipe, row, step) and not has_tank(recipe, step)
  require time_of(recipe.pauses, step)
    < time - start(schedule.rhythm, waiting)
    < time_of(recipe.pauses, step + 1)
  claim not occupies(recipe, recipe.pauses, row, time - start(schedule.rhythm, other))

  never_shares(schedule, row, time, min(waiting, other), max(waiting, other))
}

// The harm, for a row of any size: more batches are in it at once than it has units, whether
// they're working or waiting.
pub proof fn row_has_a_unit_for_each(
  recipe: Recipe,
  schedule: Schedule,
  row: Int,
  time: Int,
  batches: [Size],
) {
  require schedule.pattern == pattern_in_use(recipe) and 0 <= row < recipe.rows.size
  require is_in_order(batches)
  require every batch in batches {
    occupies(recipe, recipe.pauses, row, time - start(schedule.rhythm, batch))
  }

  claim batches.size <= recipe.rows[row].count

  if batches.last() is some(last) {
    all_are_counted(schedule.pattern, schedule.rhythm, row, time, batches, last + 1)
    never_overfills(schedule.pattern, schedule.rhythm, row, last + 1, time)
  }
}
