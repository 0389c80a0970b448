// The edits of where and how long the material can wait, and of the pauses in use.
part of recipe

// A pause that's in use there is cut down to fit, and a tank goes when the wait does.
pub fn Recipe.set_wait(edit self, after: Step, wait: Wait) {
  claim @waits
    == if after < @waits.size { (old @waits).with_item_at(after, wait) } else { old @waits }
  claim @rows == old @rows
  claim every step in 0..@waits.size {
    standing_time(@pauses, step) == min(standing_time(old @pauses, step), @waits[step])
  }

  claim every step in 0..@waits.size {
    has_tank(self, step) == (has_tank(old self, step) and @waits[step] > 0)
  }

  claim if after < @waits.size and (old @waits)[after] == 0 { not has_tank(self, after) }

  if after >= @waits.size { return }
  @waits[after] = wait
  @pauses = permitted_part(@pauses, @waits)
  if wait == 0 { @tanks.swap_remove(after) }
}

fn permitted_part(pauses: Pauses, waits: [Wait]) -> Pauses {
  claim keeps_limits(result, waits)
  claim every step in 0..waits.size {
    standing_time(result, step) == min(standing_time(pauses, step), waits[step])
  }

  var kept = List<Step>()
  for step in pauses {
    if step < waits.size and pause_after(kept, step) < waits[step] { kept.push(step) }
  }

  Pauses(kept)
}

// Where the material can't wait, there's nothing to choose.
pub fn Recipe.set_holder(edit self, after: Step, holder: Holder) {
  claim identical(self, Recipe { ..old self, tanks: @tanks })
  claim every step, wait in @waits {
    has_tank(self, step)
      == if step == after and wait > 0 { holder == :tank } else { has_tank(old self, step) }
  }

  if after >= @waits.size or @waits[after] == 0 { return }
  match holder {
    :unit => @tanks.swap_remove(after)
    :tank => @tanks.add(after)
  }
}

// Puts a spare tank at each place where the material can wait.
pub fn with_spare_tanks(take recipe: Recipe) -> Recipe {
  for step in 0..recipe.waits.size { recipe.set_holder(step, :tank) }
  recipe
}

// Pauses that aren't permitted are refused, and the old ones stay.
pub fn Recipe.use_pauses(edit self, pauses: Pauses) {
  claim @pauses == if keeps_limits(pauses, @waits) { pauses } else { old @pauses }
  claim @waits == old @waits and @rows == old @rows and @tanks == old @tanks

  if are_permitted(pauses, @waits) { @pauses = pauses }
}
