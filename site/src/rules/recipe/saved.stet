// A recipe as it's written in the browser's storage and in links, and how that text is read.
part of recipe

// A link needs the version too, to tell one that has no tanks from one that couldn't say.
pub Recipe is Json { is_saved = true }

// Rows that share a name are numbered as they're read. Text that breaks any other rule is refused.
pub Recipe is StandIn {
  fn stand_in(self) -> Saved {
    Saved {
      rows: @rows,
      waits: @waits,
      tanks: @tanks,
      pauses: @pauses,
      step_minutes: @step_minutes,
    }
  }

  fn from_stand_in(take saved: Saved) -> Recipe? { opened(saved) }
}

fn opened(saved: Saved) -> Recipe? {
  claim if result is some(recipe) {
    recipe.rows.map(it => it.steps) == saved.rows.map(it => it.steps)
      and recipe.rows.map(it => it.count) == saved.rows.map(it => it.count)
      and recipe.waits == saved.waits
      and recipe.tanks == saved.tanks
      and recipe.pauses == saved.pauses
      and recipe.step_minutes == saved.step_minutes
  }

  Saved { rows, waits, tanks, pauses, step_minutes } = saved
  if not (1 <= rows.size <= max_rows and min_steps <= waits.size + 1 <= max_steps) { return none }
  if not are_permitted(pauses, waits) { return none }
  if not tanks.all(step => step < waits.size and waits[step] > 0) { return none }
  Recipe { rows: told_apart(rows), waits, tanks, pauses, step_minutes }
}

// The text before it has been checked. Every version keeps its rows under the key "units".
data Saved {
  rows: List<Row>,
  waits: List<Wait>,
  tanks: Set<Step> = Set(),
  pauses: Pauses = [],
  step_minutes: Minutes = 30,
}

pub Saved is Json {
  version = 3
  rows as "units"

  fn upgrade(take old: SavedV2) -> Saved {
    SavedV2 { rows, waits, tanks, pauses, step_minutes } = take old
    Saved { rows, waits, tanks, pauses, step_minutes }
  }
}

// This is from when every row had one unit. A page of that time would drop a row's count without a
// word, so the newer text has a version that it refuses.
data SavedV2 {
  rows: List<Row>,
  waits: List<Wait>,
  tanks: Set<Step> = Set(),
  pauses: Pauses = [],
  step_minutes: Minutes = 30,
}

pub SavedV2 is Json {
  version = 2
  rows as "units"
  fn upgrade(take old: SavedV1) -> SavedV2 { upgraded(old) }
}

// This is from when every pause was taken to have a spare tank.
data SavedV1 { rows: List<Row>, waits: List<Wait>, pauses: Pauses = [], step_minutes: Minutes = 30 }

pub SavedV1 is Json { rows as "units" }

fn upgraded(older: SavedV1) -> SavedV2 {
  claim result.rows == older.rows and result.waits == older.waits
  claim result.pauses == older.pauses and result.step_minutes == older.step_minutes
  claim every step: Step {
    result.tanks.has(step) == ((older.waits.get(step) else 0) > 0)
  }

  SavedV1 { rows, waits, pauses, step_minutes } = older
  var tanks = Set<Step>()
  for step in 0..min(waits.size, max_steps) {
    if waits[step] > 0 { tanks.add(step) }
  }

  SavedV2 { rows, waits, tanks, pauses, step_minutes }
}
