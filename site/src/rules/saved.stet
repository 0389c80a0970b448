// A recipe as it's written in the browser's storage and in links, before it has been checked.
import json { Json }
import ./recipe { Minutes, Pauses, Step, Unit, Wait, max_steps }

pub data Saved {
  units: List<Unit>,
  waits: List<Wait>,
  tanks: Set<Step> = Set(),
  pauses: Pauses = [],
  step_minutes: Minutes = 30,
}

pub Saved is Json {
  version = 3

  fn upgrade(take old: SavedV2) -> Saved {
    SavedV2 { units, waits, tanks, pauses, step_minutes } = take old
    Saved { units, waits, tanks, pauses, step_minutes }
  }
}

// This is from when every row had one unit. A page of that time would drop a row's count without a
// word, so the newer text has a version that it refuses.
data SavedV2 {
  units: List<Unit>,
  waits: List<Wait>,
  tanks: Set<Step> = Set(),
  pauses: Pauses = [],
  step_minutes: Minutes = 30,
}

pub SavedV2 is Json {
  version = 2
  fn upgrade(take old: SavedV1) -> SavedV2 { upgraded(old) }
}

// This is from when every pause was taken to have a spare tank.
data SavedV1 {
  units: List<Unit>,
  waits: List<Wait>,
  pauses: Pauses = [],
  step_minutes: Minutes = 30,
}

pub SavedV1 is Json

fn upgraded(older: SavedV1) -> SavedV2 {
  claim result.units == older.units and result.waits == older.waits
  claim result.pauses == older.pauses and result.step_minutes == older.step_minutes
  claim every step: Step {
    result.tanks.has(step) == ((older.waits.get(step) else 0) > 0)
  }

  SavedV1 { units, waits, pauses, step_minutes } = older
  var tanks = Set<Step>()
  for step in 0..min(waits.size, max_steps) {
    if waits[step] > 0 { tanks.add(step) }
  }

  SavedV2 { units, waits, tanks, pauses, step_minutes }
}
