// Which of a row's units each batch gets.
import ./demand { is_in_order, visitors }
import ./pattern { max_units, needs }
import ./schedule { Schedule, never_overfills, start }

// A unit's place in its row. A is 0.
pub type Letter = Int where 0 <= it < max_units

// The batch that has each of a row's units in one step.
pub type Holders = List<Size?>

// Who has this row's units in each step before `end`, from an empty plant.
pub fn roster(schedule: Schedule, row: Size, end: Size) -> List<Holders> {
  require row < schedule.pattern.rows.size
  claim result.size == end and is_roster(schedule, row, result)

  var found = List<Holders>()
  var holders: Holders = List.filled(schedule.pattern.rows[row].count, none)
  for time, batches in visitors(schedule.pattern, schedule.rhythm, row, end) {
    invariant found.size == time and is_roster(schedule, row, found)
    invariant if time == 0 {
      holders.all(holder => holder is none)
    } else {
      holders == found[time - 1]
    }

    proof never_overfills(schedule.pattern, schedule.rhythm, row, time + 1, time)
    holders = served(holders, batches)
    found.push(holders)
  }

  found
}

pub spec fn is_roster(schedule: Schedule, row: Int, steps: [Holders]) -> Bool {
  0 <= row < schedule.pattern.rows.size
    and (every time, holders in steps { are_holders(schedule, row, time, holders) })
    and every time in 0..steps.size {
      follows(if time == 0 { [] } else { steps[time - 1] }, steps[time])
    }
}

// Each batch that needs the row then has one of its units, and no other batch has any.
spec fn are_holders(schedule: Schedule, row: Int, time: Int, holders: [Size?]) -> Bool {
  schedule.pattern.rows.get(row)?.count == holders.size
    and has_one_each(holders)
    and every batch: Size {
      holders.has(batch) == needs(schedule.pattern, row, time - start(schedule.rhythm, batch))
    }
}

spec fn has_one_each(holders: [Size?]) -> Bool {
  every later in 0..holders.size {
    every earlier in 0..later { holders[later] is none or holders[earlier] != holders[later] }
  }
}

// A batch that stays in the row keeps its unit. One that arrives passes over a letter only if a
// batch has stayed there, or an earlier batch has just taken it.
spec fn follows(before: [Size?], now: [Size?]) -> Bool {
  every letter, holder in now {
    if holder is some(batch) {
      if before.has(batch) {
        letter < before.size and before[letter] == holder
      } else {
        every passed in now[..letter] {
          passed is some(other) and (before.has(other) or other < batch)
        }
      }
    }
  }
}

// The holders in the next step, in which these batches need the row.
fn served(before: [Size?], batches: [Size]) -> Holders {
  proved require batches.size <= before.size <= max_units
  proved require is_in_order(batches) and has_one_each(before)
  claim result.size == before.size and has_one_each(result) and follows(before, result)
  claim every batch: Size { result.has(batch) == batches.has(batch) }
  claim never panics

  var holders =
    before.map(holder => if holder is some(batch) and batches.has(batch) { holder } else { none })
  for at, batch in batches {
    invariant every other: Size {
      holders.has(other) == (batches.has(other) and (before.has(other) or batches[..at].has(other)))
    }

    if holders.has(batch) { continue }
    proof one_is_free(holders, batches, batch)
    letter = holders.find(none) else panic("a row has no unit free")
    holders[letter] = batch
  }

  holders
}

// If every unit had one of the batches, there would be a batch more than there are units.
proof fn one_is_free(holders: [Size?], batches: [Size], batch: Size) {
  require batches.size <= holders.size <= max_units and has_one_each(holders)
  require batches.has(batch) and not holders.has(batch)
  require every holder in holders {
    if holder is some(other) { batches.has(other) }
  }

  claim holders.has(none)
}

// A batch that needs a row in two steps running has the same unit in both.
pub proof fn stays_in_its_unit(
  schedule: Schedule,
  row: Int,
  steps: [Holders],
  time: Int,
  batch: Size,
  one: Int,
  other: Int,
) {
  require is_roster(schedule, row, steps) and 0 <= time < steps.size
  require 0 <= one < steps[time].size and steps[time][one] == batch
  claim if 0 <= other < steps[time].size and steps[time][other] == batch { one == other }
  claim if steps.get(time + 1) is some(next) and 0 <= other < next.size and next[other] == batch {
    one == other
  }
}

pub fn letter_of(batch: Size, holders: Holders) -> Letter {
  proved require holders.has(batch) and holders.size <= max_units
  claim never panics
  claim result < holders.size and holders[result] == batch

  Letter(holders.find(batch) else panic("a batch has no unit"))
}
