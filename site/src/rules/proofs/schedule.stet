part of schedule

// Two batches are as far apart as their counterparts in the first round are.
pub proof fn same_as_first_round(rhythm: Rhythm, batch: Int, later: Int) {
  require batch >= 0 and later >= 0
  claim start(rhythm, batch + later) - start(rhythm, batch)
    == start(rhythm, batch % rhythm.size + later) - start(rhythm, batch % rhythm.size)
  claim start(rhythm, batch + later) - start(rhythm, batch) >= later

  if later > 0 {
    same_as_first_round(rhythm, batch, later - 1)
    prove (batch + later - 1) % rhythm.size == (batch % rhythm.size + later - 1) % rhythm.size
  }
}

// If no two batches start a forbidden gap apart, a row of one unit never has two.
proof fn one_at_most(pattern: Pattern, rhythm: Rhythm, row: Int, batches: Int, time: Int) {
  require every first in 0..rhythm.size { stays_clear(pattern, rhythm, first) }
  require 0 <= row < pattern.rows.size and pattern.rows[row].count == 1
  claim demand(pattern, rhythm, row, batches, time) <= 1

  if batches > 0 {
    one_at_most(pattern, rhythm, row, batches - 1, time)
    if needs(pattern, row, time - start(rhythm, batches - 1)) {
      is_alone(pattern, rhythm, row, batches - 1, batches - 1, time)
    }
  }
}

proof fn is_alone(pattern: Pattern, rhythm: Rhythm, row: Int, batch: Int, others: Int, time: Int) {
  require every first in 0..rhythm.size { stays_clear(pattern, rhythm, first) }
  require needs(pattern, row, time - start(rhythm, batch)) and pattern.rows[row].count == 1
  require others <= batch
  decreases max(others, 0)
  claim demand(pattern, rhythm, row, others, time) == 0

  if others > 0 {
    is_alone(pattern, rhythm, row, batch, others - 1, time)
    same_as_first_round(rhythm, others - 1, batch - (others - 1))
  }
}
