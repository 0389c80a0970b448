// The edits of a recipe's steps, and the helpers that renumber what belongs to each step.
part of recipe

pub fn Recipe.set_step_minutes(edit self, minutes: Minutes) {
  claim identical(self, Recipe { ..old self, step_minutes: minutes })

  @step_minutes = minutes
}

pub fn Recipe.add_step(edit self) {
  // The material can't wait before the new step until the engineer says so.
  claim @waits == if old @waits.size + 1 < max_steps { old @waits + [0] } else { old @waits }
  claim @pauses == old @pauses and @tanks == old @tanks and has_same_counts(@rows, old @rows)
  claim every row in 0..max_rows {
    every step in 0..max_steps { has_paint(self, row, step) == has_paint(old self, row, step) }
  }

  if @step_count() == max_steps { return }

  // The new step has no source, so it's blank.
  repaint(edit @rows, List.filled_by(@step_count(), at => Step(at)))
  @waits.push(0)
}

// The step and its copy are one piece of work, so any wait that followed the step follows the copy.
pub fn Recipe.repeat_step(edit self, step: Step) {
  spec is_done = step <= old @waits.size and old @waits.size + 1 < max_steps
  claim if is_done { @waits.size == old @waits.size + 1 } else { identical(self, old self) }
  claim has_same_rows(@rows, old @rows) and @step_minutes == old @step_minutes
  claim if is_done {
    every at in 0..=@waits.size {
      was = if at <= step { at } else { at - 1 }
      has_same_paint(self, at, old self, was)
        and (at == step or has_same_wait(self, at, old self, was))
    }
  }

  // The harms: the material may now stand in the middle of its work, or a pause is lost or doubled.
  claim if is_done { @waits[step] == 0 }
  claim @pauses.size == old @pauses.size

  if step >= @step_count() or @step_count() == max_steps { return }

  sources = List.filled_by(@step_count() + 1, at => Step(if at > step { at - 1 } else { at }))
  repaint(edit @rows, sources)
  @waits.insert(step, 0)
  @pauses = moved_pauses(@pauses, step, 1)
  @tanks = moved_tanks(@tanks, step, 1)
}

// The wait after a step goes with it. The last step has none, and the one before it goes instead.
pub fn Recipe.remove_step(edit self, step: Step) {
  spec is_done = step <= old @waits.size and old @waits.size + 1 > min_steps
  claim if is_done { @waits.size == old @waits.size - 1 } else { identical(self, old self) }
  claim has_same_rows(@rows, old @rows) and @step_minutes == old @step_minutes
  claim if is_done {
    every at in 0..=@waits.size {
      was = if at < step { at } else { at + 1 }
      has_same_paint(self, at, old self, was)
        and (at == @waits.size or has_same_wait(self, at, old self, was))
    }
  }

  if step >= @step_count() or @step_count() == min_steps { return }

  place = Step(min(step, @waits.size - 1))
  @set_wait(place, 0)
  sources = List.filled_by(@step_count() - 1, at => Step(if at < step { at } else { at + 1 }))
  repaint(edit @rows, sources)
  @waits.remove(place)
  @pauses = moved_pauses(@pauses, place + 1, -1)
  @tanks = moved_tanks(@tanks, place + 1, -1)
}

spec fn has_same_rows(rows: [Row], others: [Row]) -> Bool {
  has_same_counts(rows, others) and every at, row in rows { row.name == others[at].name }
}

spec fn has_same_paint(recipe: Recipe, step: Int, before: Recipe, was: Int) -> Bool {
  every row in 0..max_rows { has_paint(recipe, row, step) == has_paint(before, row, was) }
}

// Whether a step is followed by the same longest wait, tank and pause in use.
spec fn has_same_wait(recipe: Recipe, step: Int, before: Recipe, was: Int) -> Bool {
  (recipe.waits.get(step) else 0) == (before.waits.get(was) else 0)
    and has_tank(recipe, step) == has_tank(before, was)
    and standing_time(recipe.pauses, step) == standing_time(before.pauses, was)
}

// Gives each step the paint that its source had, and drops all other paint. Saved text that was
// edited by hand may have some beyond the last step, so each edit that could uncover it comes here.
fn repaint(edit rows: [Row], sources: [Step]) {
  require sources.size <= max_steps
  claim has_same_rows(rows, old rows)
  claim every at, row in rows {
    every step, source in sources { row.steps.has(step) == (old rows)[at].steps.has(source) }
  }

  claim every row in rows {
    every step in row.steps { step < sources.size }
  }

  steps = List.filled_by(sources.size, step => Step(step))
  for edit row in rows {
    row.steps = steps.filter(step => row.steps.has(sources[step]))
  }
}

// Where a step is, once those from `first` on have been moved along.
fn moved(step: Step, first: Int, distance: Int) -> Step {
  if step < first { step } else { step + distance }
}

fn moved_pauses(pauses: Pauses, first: Int, distance: Int) -> Pauses {
  claim result.size == pauses.size
  claim every step in 0..max_steps {
    stayed = if step < first { standing_time(pauses, step) } else { 0 }
    came = if step - distance >= first { standing_time(pauses, step - distance) } else { 0 }
    standing_time(result, step) == stayed + came
  }

  var found = List<Step>()
  for after in pauses { found.push(moved(after, first, distance)) }
  Pauses(found)
}

fn moved_tanks(tanks: Set<Step>, first: Int, distance: Int) -> Set<Step> {
  claim result.size <= tanks.size
  claim every after in tanks { result.has(moved(after, first, distance)) }
  claim every step in result {
    any after in tanks { moved(after, first, distance) == step }
  }

  var found = Set<Step>()
  for after in tanks { found.add(moved(after, first, distance)) }
  found
}
