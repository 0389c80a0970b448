// What the engineer has painted: the equipment, where the material can wait, and the pauses in use.
import json { Json }
import ./names { is_same_name, is_taken, told_apart }
import ./pattern { Count, max_span }
import ./timetable { are_permitted, keeps_limits, pause_after, standing_time }

part recipe/row_edits, recipe/step_edits, recipe/wait_edits, recipe/saved

pub const max_rows = 8
pub const min_steps = 2
pub const max_steps = 12
pub const max_name_size = 24

// The most steps that a batch can pause for, over all the places together.
pub const max_pause = max_span - max_steps

pub type Step = Int where 0 <= it < max_steps
pub type Wait = Int where 0 <= it <= max_pause
pub type Minutes = Int where 1 <= it <= 1440, "A step takes from 1 to 1,440 minutes."
pub type Name = Text where not it.is_blank() and it.char_count() <= max_name_size

// A row of the grid: a kind of equipment, the steps in which a batch needs it, and how many units
// of it the plant has.
pub data Row is Json { name: Name, steps: List<Step> = [], count: Count = 1 }

pub data Cell { row: Size, step: Step }

// Each item is one step of waiting, and names the step that it comes after.
pub type Pauses = List<Step> where it.size <= max_pause

// What holds a batch while it's paused.
pub table Holder | label: Str {
  unit           | "In its unit"
  tank           | "In a spare tank"
}

pub type Recipe {
  pub readonly rows: List<Row>,
  // How long the material can wait after each step. The last step has no entry.
  pub readonly waits: List<Wait>,
  // The steps after which it waits in a spare tank. After any other, it waits in its unit.
  pub readonly tanks: Set<Step> = Set(),
  pub readonly pauses: Pauses = [],
  pub readonly step_minutes: Minutes = 30,
} where 1 <= rows.size <= max_rows and min_steps <= waits.size + 1 <= max_steps
  claim are_permitted(@pauses, @waits)
  // No two rows have the same name.
  claim every one, row in @rows {
    every other, rival in @rows { one == other or not is_same_name(row.name, rival.name) }
  }
  // So an hourglass that's switched on has no tank left over from an earlier time.
  claim every step in @tanks { step < @waits.size and @waits[step] > 0 }
  // The harm: some other edit leaves the page counting on a tank that nobody said was there.
  claim every method except [set_holder, repeat_step, remove_step] {
    every step in @tanks { (old @tanks).has(step) }
  }
  // An edit that renumbers the steps moves their tanks, but it adds none either.
  claim every method except [set_holder] { @tanks.size <= old @tanks.size }

// It has no spare tanks, and any rows that share a name are numbered.
pub fn Recipe.new(rows: [Row], waits: [Wait], step_minutes: Minutes = 30) -> Recipe {
  claim result.tanks.is_empty()

  Recipe { rows: told_apart(rows), waits, step_minutes }
}

pub fn Recipe.step_count(self) -> Int { @waits.size + 1 }

// Whether the grid has paint in this cell. Saved text may name steps beyond the grid, which don't
// count.
pub spec fn has_paint(recipe: Recipe, row: Int, step: Int) -> Bool {
  0 <= row < recipe.rows.size
    and 0 <= step <= recipe.waits.size
    and any painted in recipe.rows[row].steps { painted == step }
}

// Whether the batch is marked as having a spare tank after this step.
pub spec fn has_tank(recipe: Recipe, step: Int) -> Bool {
  any marked in recipe.tanks { marked == step }
}

pub fn Recipe.holder(self, after: Step) -> Holder {
  claim (result == :tank) == has_tank(self, after)

  if @tanks.has(after) { :tank } else { :unit }
}

// The steps after which these pauses count on a spare tank, in order.
pub fn Recipe.tank_places(self, pauses: Pauses) -> List<Step> {
  claim every step: Step {
    result.has(step) == (pauses.has(step) and has_tank(self, step))
  }

  List
    .filled_by(max_steps, step => Step(step))
    .filter(step => pauses.has(step) and @tanks.has(step))
}

pub fn Recipe.is_painted(self, cell: Cell) -> Bool {
  @rows.get(cell.row) is some(row) and row.steps.has(cell.step)
}

// However a recipe was made, edited or read, its material never stands for longer than it may.
pub proof fn never_stands_too_long(recipe: Recipe) {
  claim keeps_limits(recipe.pauses, recipe.waits)
}
