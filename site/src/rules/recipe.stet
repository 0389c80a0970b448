// What the engineer has painted: the equipment, where the material can wait, and the pauses in use.
import json { Json }
import ./names { is_same_name, is_taken, told_apart }
import ./pattern { Count, max_span }
import ./timetable { are_permitted, keeps_limits, pause_after, standing_time }

part recipe/saved

pub const max_rows = 8
pub const min_steps = 2
pub const max_steps = 12
pub const max_name_size = 24

// The most steps that a batch can pause for, over all the places together.
pub const max_pause = max_span - max_steps

pub type Step = Int where 0 <= it < max_steps
pub type Wait = Int where 0 <= it <= max_pause
pub type Minutes = Int where 1 <= it <= 1440, "A step takes from 1 to 1,440 minutes."
pub type Name = Text where not it.is_blank() and it.char_count() <= max_name_size

// A row of the grid: a kind of equipment, the steps in which a batch needs it, and how many units
// of it the plant has.
pub data Row is Json { name: Name, steps: List<Step> = [], count: Count = 1 }

// Each item is one step of waiting, and names the step that it comes after.
pub type Pauses = List<Step> where it.size <= max_pause

// What holds a batch while it's paused.
pub table Holder | label: Str {
  unit           | "In its unit"
  tank           | "In a spare tank"
}

pub type Recipe {
  pub readonly rows: List<Row>,
  // How long the material can wait after each step. The last step has no entry.
  pub readonly waits: List<Wait>,
  // The steps after which it waits in a spare tank. After any other, it waits in its unit.
  pub readonly tanks: Set<Step> = Set(),
  pub readonly pauses: Pauses = [],
  pub readonly step_minutes: Minutes = 30,
} where 1 <= rows.size <= max_rows and min_steps <= waits.size + 1 <= max_steps
  claim are_permitted(@pauses, @waits)
  // No two rows have the same name.
  claim every one, row in @rows {
    every other, rival in @rows { one == other or not is_same_name(row.name, rival.name) }
  }
  // So an hourglass that's switched on has no tank left over from an earlier time.
  claim every step in @tanks { step < @waits.size and @waits[step] > 0 }
  // The harm: some other edit leaves the page counting on a tank that nobody said was there.
  claim every method except [set_holder, repeat_step, remove_step] {
    every step in @tanks { (old @tanks).has(step) }
  }
  // An edit that renumbers the steps moves their tanks, but it adds none either.
  claim every method except [set_holder] { @tanks.size <= old @tanks.size }

// Puts a spare tank at each place where the material can wait.
pub fn with_spare_tanks(take recipe: Recipe) -> Recipe {
  for step in 0..recipe.waits.size { recipe.set_holder(step, :tank) }
  recipe
}

// However a recipe was made, edited or read, its material never stands for longer than it may.
pub proof fn never_stands_too_long(recipe: Recipe) {
  claim keeps_limits(recipe.pauses, recipe.waits)
}

// It has no spare tanks, and any rows that share a name are numbered.
pub fn Recipe.new(rows: [Row], waits: [Wait], step_minutes: Minutes = 30) -> Recipe {
  claim result.tanks.is_empty()

  Recipe { rows: told_apart(rows), waits, step_minutes }
}

pub fn Recipe.step_count(self) -> Int { @waits.size + 1 }

pub data Cell { row: Size, step: Step }

// Whether the grid has paint in this cell. Saved text may name steps beyond the grid, which don't
// count.
pub spec fn has_paint(recipe: Recipe, row: Int, step: Int) -> Bool {
  0 <= row < recipe.rows.size
    and 0 <= step <= recipe.waits.size
    and any painted in recipe.rows[row].steps { painted == step }
}

// Whether the batch is marked as having a spare tank after this step.
pub spec fn has_tank(recipe: Recipe, step: Int) -> Bool {
  any marked in recipe.tanks { marked == step }
}

pub fn Recipe.holder(self, after: Step) -> Holder {
  claim (result == :tank) == has_tank(self, after)

  if @tanks.has(after) { :tank } else { :unit }
}

// The steps after which these pauses count on a spare tank, in order.
pub fn Recipe.tanks_for(self, pauses: Pauses) -> List<Step> {
  claim every step: Step {
    result.has(step) == (pauses.has(step) and has_tank(self, step))
  }

  List
    .filled_by(max_steps, step => Step(step))
    .filter(step => pauses.has(step) and @tanks.has(step))
}

pub fn Recipe.is_painted(self, cell: Cell) -> Bool {
  @rows.get(cell.row) is some(row) and row.steps.has(cell.step)
}

// Paints or clears the block of cells that has these two corners.
pub fn Recipe.paint(edit self, from: Cell, to: Cell, is_painted: Bool) {
  claim @waits == old @waits and @pauses == old @pauses and @tanks == old @tanks
  claim @rows.size == old @rows.size and has_same_counts(@rows, old @rows)
  claim every row in 0..@rows.size {
    every step in 0..=@waits.size {
      is_inside = (from.row <= row <= to.row or to.row <= row <= from.row)
        and (from.step <= step <= to.step or to.step <= step <= from.step)
      has_paint(self, row, step)
        == if is_inside { is_painted } else { has_paint(old self, row, step) }
    }
  }

  steps = List.filled_by(@step_count(), step => Step(step))
  for at, edit row in @rows {
    if not is_between(at, from.row, to.row) { continue }
    row.steps = steps.filter(step => if is_between(step, from.step, to.step) {
      is_painted
    } else {
      row.steps.has(step)
    })
  }
}

spec fn has_same_counts(rows: [Row], others: [Row]) -> Bool {
  rows.size == others.size and every at, row in rows { row.count == others[at].count }
}

fn is_between(value: Int, one: Int, other: Int) -> Bool {
  min(one, other) <= value <= max(one, other)
}

pub fn Recipe.add_row(edit self) {
  claim @rows.size == min(old @rows.size + 1, max_rows)
  claim @rows[..old @rows.size] == old @rows
  claim every added in @rows[old @rows.size..] { added.count == 1 }
  claim @waits == old @waits and @pauses == old @pauses and @tanks == old @tanks
  claim every row in 0..max_rows {
    every step in 0..max_steps { has_paint(self, row, step) == has_paint(old self, row, step) }
  }

  if @rows.size == max_rows { return }
  var number = @rows.size + 1
  while is_taken(@rows, "Unit {number}") { number += 1 }
  @rows.push(Row { name: "Unit {number}" })
}

pub fn Recipe.remove_row(edit self, row: Size) {
  claim @waits == old @waits and @pauses == old @pauses and @tanks == old @tanks
  claim if old @rows.size > max(row, 1) {
    @rows == (old @rows)[..row] + (old @rows)[row + 1..]
  } else {
    @rows == old @rows
  }

  if @rows.size > 1 and row < @rows.size { @rows.remove(row) }
}

// Returns false if another row has the name. A row may respell its own.
pub fn Recipe.rename_row(edit self, row: Size, name: Name) -> Bool {
  claim result == every at, other in old @rows { at == row or not is_same_name(other.name, name) }
  claim @waits == old @waits and @pauses == old @pauses and @tanks == old @tanks
  claim @rows.map(it => it.steps) == (old @rows).map(it => it.steps)
  claim has_same_counts(@rows, old @rows)
  claim every at, renamed in @rows {
    renamed.name == if result and at == row { name } else { (old @rows)[at].name }
  }

  for at, other in @rows {
    if at != row and is_same_name(other.name, name) { return false }
  }

  if row < @rows.size { @rows[row].name = name }
  true
}

pub fn Recipe.set_count(edit self, row: Size, count: Count) {
  claim identical(self, Recipe { ..old self, rows: @rows }) and @rows.size == old @rows.size
  claim every at, was in old @rows {
    @rows[at] == if at == row { Row { ..was, count } } else { was }
  }

  if row < @rows.size { @rows[row].count = count }
}

pub fn Recipe.add_step(edit self) {
  // The material can't wait before the new step until the engineer says so.
  claim @waits == if old @waits.size + 1 < max_steps { old @waits + [0] } else { old @waits }
  claim @pauses == old @pauses and @tanks == old @tanks and has_same_counts(@rows, old @rows)
  claim every row in 0..max_rows {
    every step in 0..max_steps { has_paint(self, row, step) == has_paint(old self, row, step) }
  }

  if @step_count() == max_steps { return }

  // Saved text that was edited by hand may have paint beyond the last step, which mustn't surface.
  clear_from(edit @rows, @step_count())
  @waits.push(0)
}

// The step and its copy are one piece of work, so any wait that followed the step follows the copy.
pub fn Recipe.repeat_step(edit self, step: Step) {
  spec is_done = step <= old @waits.size and old @waits.size + 1 < max_steps
  claim if is_done { @waits.size == old @waits.size + 1 } else { identical(self, old self) }
  claim has_same_rows(@rows, old @rows) and @step_minutes == old @step_minutes
  claim if is_done {
    every at in 0..=@waits.size {
      was = if at <= step { at } else { at - 1 }
      has_same_paint(self, at, old self, was)
        and (at == step or has_same_wait(self, at, old self, was))
    }
  }

  // The harms: the material may now stand in the middle of its work, or a pause is lost or doubled.
  claim if is_done { @waits[step] == 0 }
  claim @pauses.size == old @pauses.size

  if step >= @step_count() or @step_count() == max_steps { return }

  sources = List.filled_by(@step_count() + 1, at => Step(if at > step { at - 1 } else { at }))
  repaint(edit @rows, sources)
  @waits.insert(step, 0)
  @pauses = moved_pauses(@pauses, step, 1)
  @tanks = moved_tanks(@tanks, step, 1)
}

// The wait after a step goes with it. The last step has none, and the one before it goes instead.
pub fn Recipe.remove_step(edit self, step: Step) {
  spec is_done = step <= old @waits.size and old @waits.size + 1 > min_steps
  claim if is_done { @waits.size == old @waits.size - 1 } else { identical(self, old self) }
  claim has_same_rows(@rows, old @rows) and @step_minutes == old @step_minutes
  claim if is_done {
    every at in 0..=@waits.size {
      was = if at < step { at } else { at + 1 }
      has_same_paint(self, at, old self, was)
        and (at == @waits.size or has_same_wait(self, at, old self, was))
    }
  }

  if step >= @step_count() or @step_count() == min_steps { return }

  place = Step(min(step, @waits.size - 1))
  @set_wait(place, 0)
  sources = List.filled_by(@step_count() - 1, at => Step(if at < step { at } else { at + 1 }))
  repaint(edit @rows, sources)
  @waits.remove(place)
  @pauses = moved_pauses(@pauses, place + 1, -1)
  @tanks = moved_tanks(@tanks, place + 1, -1)
}

spec fn has_same_rows(rows: [Row], others: [Row]) -> Bool {
  has_same_counts(rows, others) and every at, row in rows { row.name == others[at].name }
}

spec fn has_same_paint(recipe: Recipe, step: Int, before: Recipe, was: Int) -> Bool {
  every row in 0..max_rows { has_paint(recipe, row, step) == has_paint(before, row, was) }
}

// Whether a step is followed by the same longest wait, tank and pause in use.
spec fn has_same_wait(recipe: Recipe, step: Int, before: Recipe, was: Int) -> Bool {
  (recipe.waits.get(step) else 0) == (before.waits.get(was) else 0)
    and has_tank(recipe, step) == has_tank(before, was)
    and standing_time(recipe.pauses, step) == standing_time(before.pauses, was)
}

// Gives each step the paint that its source had.
fn repaint(edit rows: [Row], sources: [Step]) {
  require sources.size <= max_steps
  claim has_same_rows(rows, old rows)
  claim every at, row in rows {
    every step, source in sources { row.steps.has(step) == (old rows)[at].steps.has(source) }
  }

  steps = List.filled_by(sources.size, step => Step(step))
  for edit row in rows {
    row.steps = steps.filter(step => row.steps.has(sources[step]))
  }
}

// Where a step is, once those from `first` on have been moved along.
fn moved(step: Step, first: Int, distance: Int) -> Step {
  if step < first { step } else { step + distance }
}

fn moved_pauses(pauses: Pauses, first: Int, distance: Int) -> Pauses {
  claim result.size == pauses.size
  claim every step in 0..max_steps {
    stayed = if step < first { standing_time(pauses, step) } else { 0 }
    came = if step - distance >= first { standing_time(pauses, step - distance) } else { 0 }
    standing_time(result, step) == stayed + came
  }

  var found = List<Step>()
  for after in pauses { found.push(moved(after, first, distance)) }
  Pauses(found)
}

fn moved_tanks(tanks: Set<Step>, first: Int, distance: Int) -> Set<Step> {
  claim result.size <= tanks.size
  claim every after in tanks { result.has(moved(after, first, distance)) }
  claim every step in result {
    any after in tanks { moved(after, first, distance) == step }
  }

  var found = Set<Step>()
  for after in tanks { found.add(moved(after, first, distance)) }
  found
}

fn clear_from(edit rows: [Row], first: Int) {
  for edit row in rows { row.steps.retain(step => step < first) }
}

// A pause that's in use there is cut down to fit, and a tank goes when the wait does.
pub fn Recipe.set_wait(edit self, after: Step, wait: Wait) {
  claim @waits
    == if after < @waits.size { (old @waits).with_item_at(after, wait) } else { old @waits }
  claim @rows == old @rows
  claim every step in 0..@waits.size {
    standing_time(@pauses, step) == min(standing_time(old @pauses, step), @waits[step])
  }

  claim every step in 0..@waits.size {
    has_tank(self, step) == (has_tank(old self, step) and @waits[step] > 0)
  }

  claim if after < @waits.size and (old @waits)[after] == 0 { not has_tank(self, after) }

  if after >= @waits.size { return }
  @waits[after] = wait
  @pauses = permitted_part(@pauses, @waits)
  if wait == 0 { @tanks.swap_remove(after) }
}

// Where the material can't wait, there's nothing to choose.
pub fn Recipe.set_holder(edit self, after: Step, holder: Holder) {
  claim identical(self, Recipe { ..old self, tanks: @tanks })
  claim every step, wait in @waits {
    has_tank(self, step)
      == if step == after and wait > 0 { holder == :tank } else { has_tank(old self, step) }
  }

  if after >= @waits.size or @waits[after] == 0 { return }
  match holder {
    :unit => @tanks.swap_remove(after)
    :tank => @tanks.add(after)
  }
}

fn permitted_part(pauses: Pauses, waits: [Wait]) -> Pauses {
  claim keeps_limits(result, waits)
  claim every step in 0..waits.size {
    standing_time(result, step) == min(standing_time(pauses, step), waits[step])
  }

  var kept = List<Step>()
  for step in pauses {
    if step < waits.size and pause_after(kept, step) < waits[step] { kept.push(step) }
  }

  Pauses(kept)
}

// Pauses that aren't permitted are refused, and the old ones stay.
pub fn Recipe.use_pauses(edit self, pauses: Pauses) {
  claim @pauses == if keeps_limits(pauses, @waits) { pauses } else { old @pauses }
  claim @waits == old @waits and @rows == old @rows and @tanks == old @tanks

  if are_permitted(pauses, @waits) { @pauses = pauses }
}

pub fn Recipe.set_step_minutes(edit self, minutes: Minutes) {
  claim identical(self, Recipe { ..old self, step_minutes: minutes })

  @step_minutes = minutes
}
