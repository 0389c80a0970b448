// A recipe as it's written in the browser's storage and in links, before it has been checked.
// Every version keeps its rows under the key "units".
import json { Json }
import ./recipe { Minutes, Pauses, Row, Step, Wait, max_steps }

pub data Saved {
  rows: List<Row>,
  waits: List<Wait>,
  tanks: Set<Step> = Set(),
  pauses: Pauses = [],
  step_minutes: Minutes = 30,
}

pub Saved is Json {
  version = 3
  rows as "units"

  fn upgrade(take old: SavedV2) -> Saved {
    SavedV2 { rows, waits, tanks, pauses, step_minutes } = take old
    Saved { rows, waits, tanks, pauses, step_minutes }
  }
}

// This is from when every row had one unit. A page of that time would drop a row's count without a
// word, so the newer text has a version that it refuses.
data SavedV2 {
  rows: List<Row>,
  waits: List<Wait>,
  tanks: Set<Step> = Set(),
  pauses: Pauses = [],
  step_minutes: Minutes = 30,
}

pub SavedV2 is Json {
  version = 2
  rows as "units"
  fn upgrade(take old: SavedV1) -> SavedV2 { upgraded(old) }
}

// This is from when every pause was taken to have a spare tank.
data SavedV1 { rows: List<Row>, waits: List<Wait>, pauses: Pauses = [], step_minutes: Minutes = 30 }

pub SavedV1 is Json { rows as "units" }

fn upgraded(older: SavedV1) -> SavedV2 {
  claim result.rows == older.rows and result.waits == older.waits
  claim result.pauses == older.pauses and result.step_minutes == older.step_minutes
  claim every step: Step {
    result.tanks.has(step) == ((older.waits.get(step) else 0) > 0)
  }

  SavedV1 { rows, waits, pauses, step_minutes } = older
  var tanks = Set<Step>()
  for step in 0..min(waits.size, max_steps) {
    if waits[step] > 0 { tanks.add(step) }
  }

  SavedV2 { rows, waits, tanks, pauses, step_minutes }
}
