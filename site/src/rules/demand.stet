// Which batches need a row at each step, as a rhythm runs from an empty plant.
import ./pattern { Pattern, max_span, needs }
import ./schedule { Rhythm, rounds_later, start }

part proofs/demand

// How many of the first `batches` batches need this row at this time.
pub spec fn demand(pattern: Pattern, rhythm: Rhythm, row: Int, batches: Int, time: Int) -> Int {
  claim result >= 0

  if batches <= 0 { return 0 }
  is_there = needs(pattern, row, time - start(rhythm, batches - 1))
  demand(pattern, rhythm, row, batches - 1, time) + Int(is_there)
}

// The list has just those of the first `batches` batches that need the row then, in order.
pub spec fn are_visitors(
  pattern: Pattern,
  rhythm: Rhythm,
  row: Int,
  batches: Int,
  time: Int,
  listed: [Size],
) -> Bool {
  listed.size == demand(pattern, rhythm, row, batches, time)
    and is_in_order(listed)
    and every batch: Size {
      listed.has(batch) == (batch < batches and needs(pattern, row, time - start(rhythm, batch)))
    }
}

pub spec fn is_in_order(batches: [Size]) -> Bool {
  every later in 0..batches.size {
    every earlier in 0..later { batches[earlier] < batches[later] }
  }
}

// The batches that need this row, for each step before `end`.
pub fn visitors(pattern: Pattern, rhythm: Rhythm, row: Size, end: Size) -> List<List<Size>> {
  claim result.size == end
  claim every time, listed in result { are_visitors(pattern, rhythm, row, time + 1, time, listed) }

  var found = List.filled(end, List<Size>()), begins = 0
  for batch in 0..end {
    invariant found.size == end and begins == start(rhythm, batch)
    invariant every at, listed in found { are_visitors(pattern, rhythm, row, batch, at, listed) }

    for time in begins..min(begins + max_span, end) {
      if pattern.uses(row, time - begins) { found[time].push(batch) }
    }

    prove every at, listed in found { are_visitors(pattern, rhythm, row, batch + 1, at, listed) }

    begins += rhythm[batch % rhythm.size]
  }

  found
}

// A step at which a row of several units is needed by more batches than that.
pub data Overfill { row: Size, time: Size, batches: List<Size> }

pub spec fn is_real_overfill(pattern: Pattern, rhythm: Rhythm, overfill: Overfill) -> Bool {
  Overfill { row, time, batches } = overfill
  row < pattern.rows.size
    and 1 < pattern.rows[row].count < batches.size
    and are_visitors(pattern, rhythm, row, time + 1, time, batches)
}

// By this step the plant has filled up and run for a whole round, and the rest only repeats that.
pub spec fn horizon(rhythm: Rhythm) -> Int { max_span + rhythm.sum() }

pub spec fn has_room(pattern: Pattern, rhythm: Rhythm, row: Int) -> Bool {
  0 <= row < pattern.rows.size and every time in 0..horizon(rhythm) {
    demand(pattern, rhythm, row, time + 1, time) <= pattern.rows[row].count
  }
}

// The earliest overfill, in the first row that has one then. A row of one unit is left to its
// forbidden gaps.
pub fn find_overfill(pattern: Pattern, rhythm: Rhythm) -> Overfill? {
  claim (result is none)
    == every row, timed in pattern.rows { timed.count == 1 or has_room(pattern, rhythm, row) }
  claim if result is some(found) { is_real_overfill(pattern, rhythm, found) }

  var earliest: Overfill? = none
  for row, timed in pattern.rows {
    if timed.count == 1 { continue }
    listed = visitors(pattern, rhythm, row, max_span + rhythm.sum())
    time = listed.find_where(batches => batches.size > timed.count) else continue
    if earliest is some(known) and known.time <= time { continue }
    earliest = Overfill { row, time, batches: listed[time] }
  }

  earliest
}
