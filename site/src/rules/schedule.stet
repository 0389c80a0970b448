// Repeating rhythms, and what it means for one to be safe.
import ./demand {
  Overfill, demand, demand_grows, demand_repeats, find_overfill, has_room, horizon,
  is_real_overfill,
}
import ./pattern { Pattern, TimedRow, collides, max_span, needs }

part proofs/schedule

pub const max_gap = 48

// The steps from one batch's start to the next one's.
pub type Gap = Int where 1 <= it <= max_gap

// Gaps that are used in turn, and then again from the first, for ever.
pub type Rhythm = List<Gap> where it.size > 0

// The step at which a batch starts. Batches and steps count from 0.
pub spec fn start(rhythm: Rhythm, batch: Int) -> Int {
  claim if batch >= 0 { result >= batch }

  if batch <= 0 { 0 } else { start(rhythm, batch - 1) + rhythm[(batch - 1) % rhythm.size] }
}

// This batch collides with none of those that could start while it's in the plant.
spec fn stays_clear(pattern: Pattern, rhythm: Rhythm, first: Int) -> Bool {
  every second in first + 1..first + max_span {
    not collides(pattern, start(rhythm, second) - start(rhythm, first))
  }
}

// No row is needed by more batches than it has units. It's enough to follow the plant until it
// repeats itself, and `never_overfills` proves that it is.
pub spec fn is_safe(pattern: Pattern, rhythm: Rhythm) -> Bool {
  every row in 0..pattern.rows.size { has_room(pattern, rhythm, row) }
}

// A rhythm that's safe for a pattern. The page runs nothing else.
pub type Schedule { pub readonly pattern: Pattern, pub readonly rhythm: Rhythm }
  claim is_safe(@pattern, @rhythm)

// Two batches that a rhythm starts a forbidden gap apart.
pub data Conflict { first: Size, second: Size, gap: Size }

// Why a rhythm isn't safe.
pub type Refusal = conflict(Conflict) | overfill(Overfill)

pub spec fn is_real(pattern: Pattern, rhythm: Rhythm, refusal: Refusal) -> Bool {
  match refusal {
    :conflict(conflict) => is_real_conflict(pattern, rhythm, conflict)
    :overfill(overfill) => is_real_overfill(pattern, rhythm, overfill)
  }
}

spec fn is_real_conflict(pattern: Pattern, rhythm: Rhythm, conflict: Conflict) -> Bool {
  conflict.first < conflict.second
    and collides(pattern, conflict.gap)
    and conflict.gap == start(rhythm, conflict.second) - start(rhythm, conflict.first)
}

pub fn Schedule.new(pattern: Pattern, rhythm: Rhythm) -> Schedule fails Refusal {
  claim succeeds == is_safe(pattern, rhythm)
  claim if succeeds { result.pattern == pattern and result.rhythm == rhythm }
  claim if fails refusal { is_real(pattern, rhythm, refusal) }

  if find_overfill(pattern, rhythm) is some(overfill) { fail Refusal.overfill(overfill) }
  if find_conflict(pattern, rhythm) is some(conflict) {
    prove not is_safe(pattern, rhythm) by {
      if is_safe(pattern, rhythm) {
        never_collides(pattern, rhythm, conflict.first, conflict.second)
      }
    }

    fail Refusal.conflict(conflict)
  }

  prove every row, timed in pattern.rows {
    if timed.count == 1 { has_room(pattern, rhythm, row) }
  } by {
    prove every time in 0..horizon(rhythm) {
      demand(pattern, rhythm, row, time + 1, time) <= 1
    } by {
      one_at_most(pattern, rhythm, row, time + 1, time)
    }
  }

  Schedule { pattern, rhythm }
}

fn find_conflict(pattern: Pattern, rhythm: Rhythm) -> Conflict? {
  claim if result is none {
    every first in 0..rhythm.size { stays_clear(pattern, rhythm, first) }
  }

  claim if result is some(found) { is_real_conflict(pattern, rhythm, found) }

  for first in 0..rhythm.size {
    var gap = 0
    for second in first + 1..first + max_span {
      invariant gap == start(rhythm, second - 1) - start(rhythm, first) and gap >= 0
      invariant every other in first + 1..second {
        not collides(pattern, start(rhythm, other) - start(rhythm, first))
      }

      gap += rhythm[(second - 1) % rhythm.size]
      if pattern.forbids(gap) { return Conflict { first, second, gap } }
    }
  }

  none
}

pub proof fn never_collides(pattern: Pattern, rhythm: Rhythm, first: Int, second: Int) {
  require is_safe(pattern, rhythm) and 0 <= first < second
  claim not collides(pattern, start(rhythm, second) - start(rhythm, first))

  gap = start(rhythm, second) - start(rhythm, first)
  prove every row, timed in pattern.rows {
    every step in 0..max_span {
      if needs(pattern, row, step) and needs(pattern, row, step + gap) { timed.count > 1 }
    }
  } by {
    never_overfills(pattern, rhythm, row, second + 1, start(rhythm, second) + step)
    demand_grows(pattern, rhythm, row, first + 1, second, start(rhythm, second) + step)
  }
}

pub proof fn start_of_round(rhythm: Rhythm, rounds: Int, more: Int) {
  require rounds >= 0 and 0 <= more <= rhythm.size
  decreases (rounds, more)
  claim start(rhythm, rounds * rhythm.size + more) == rounds * rhythm.sum() + rhythm[..more].sum()

  if more > 0 {
    start_of_round(rhythm, rounds, more - 1)
  } else if rounds > 0 {
    start_of_round(rhythm, rounds - 1, rhythm.size)
  }
}

// Whole rounds later, a batch's counterpart starts whole periods later.
pub proof fn rounds_later(rhythm: Rhythm, batch: Int, rounds: Int) {
  require batch >= 0 and rounds >= 0
  claim start(rhythm, batch + rounds * rhythm.size) == start(rhythm, batch) + rounds * rhythm.sum()

  start_of_round(rhythm, rounds, 0)
}

// However long a safe rhythm runs, no row is needed by more batches than it has units.
pub proof fn never_overfills(pattern: Pattern, rhythm: Rhythm, row: Int, batches: Int, time: Int) {
  require is_safe(pattern, rhythm) and 0 <= row < pattern.rows.size
  decreases max(time, 0)
  claim demand(pattern, rhythm, row, batches, time) <= pattern.rows[row].count

  if time >= horizon(rhythm) {
    enough = max(batches, time + 1)
    demand_repeats(pattern, rhythm, row, enough, time - rhythm.sum())
    never_overfills(pattern, rhythm, row, enough, time - rhythm.sum())
  }
}

// The harm that all this is for, in the plant's own terms: at no time do two batches have a row's
// only unit.
pub proof fn never_shares(schedule: Schedule, row: Int, time: Int, one: Int, other: Int) {
  require 0 <= one < other and schedule.pattern.rows.get(row)?.count == 1
  claim not (needs(schedule.pattern, row, time - start(schedule.rhythm, one))
    and needs(schedule.pattern, row, time - start(schedule.rhythm, other)))

  never_collides(schedule.pattern, schedule.rhythm, one, other)
}

// Whether one rhythm's average gap is shorter than another's. Nothing is rounded.
pub spec fn beats(one: Rhythm, other: Rhythm) -> Bool {
  one.sum() * other.size < other.sum() * one.size
}

// Rhythms can be put in order of pace, with ties.
pub proof fn pace_is_ordered(fast: Rhythm, any_other: Rhythm, slow: Rhythm) {
  claim if beats(fast, slow) { beats(fast, any_other) or beats(any_other, slow) }
}

pub fn is_faster(one: Rhythm, other: Rhythm) -> Bool {
  claim never panics
  claim result == beats(one, other)

  // In other words, when both have just finished a round with as many batches, it's ahead.
  claim result == (start(one, one.size * other.size) < start(other, one.size * other.size)) by {
    start_of_round(one, other.size, 0)
    start_of_round(other, one.size, 0)
  }

  i128(one.sum()) * other.size < i128(other.sum()) * one.size
}

// Whether every unit of this row would be taken in every step, once the plant has filled up.
pub fn is_never_idle(row: TimedRow, rhythm: Rhythm) -> Bool {
  row.load() * rhythm.size == row.count * rhythm.sum()
}

pub fn average_gap(rhythm: Rhythm) -> F64 { F64(rhythm.sum()) / F64(rhythm.size) }
