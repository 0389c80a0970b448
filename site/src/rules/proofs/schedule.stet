part of schedule

// Two batches are as far apart as their counterparts in the first round are.
pub proof fn same_as_first_round(rhythm: Rhythm, batch: Int, later: Int) {
  require batch >= 0 and later >= 0
  claim start(rhythm, batch + later) - start(rhythm, batch)
    == start(rhythm, batch % rhythm.size + later) - start(rhythm, batch % rhythm.size)
  claim start(rhythm, batch + later) - start(rhythm, batch) >= later

  if later > 0 {
    same_as_first_round(rhythm, batch, later - 1)
    prove (batch + later - 1) % rhythm.size == (batch % rhythm.size + later - 1) % rhythm.size
  }
}

// If no two batches start a forbidden gap apart, a row of one unit never has two.
proof fn one_at_most(pattern: Pattern, rhythm: Rhythm, unit: Int, batches: Int, time: Int) {
  require every first in 0..rhythm.size { stays_clear(pattern, rhythm, first) }
  require 0 <= unit < pattern.rows.size and pattern.rows[unit].count == 1
  claim demand(pattern, rhythm, unit, batches, time) <= 1

  if batches > 0 {
    one_at_most(pattern, rhythm, unit, batches - 1, time)
    if needs(pattern, unit, time - start(rhythm, batches - 1)) {
      is_alone(pattern, rhythm, unit, batches - 1, batches - 1, time)
    }
  }
}

proof fn is_alone(pattern: Pattern, rhythm: Rhythm, unit: Int, batch: Int, others: Int, time: Int) {
  require every first in 0..rhythm.size { stays_clear(pattern, rhythm, first) }
  require needs(pattern, unit, time - start(rhythm, batch)) and pattern.rows[unit].count == 1
  require others <= batch
  decreases max(others, 0)
  claim demand(pattern, rhythm, unit, others, time) == 0

  if others > 0 {
    is_alone(pattern, rhythm, unit, batch, others - 1, time)
    same_as_first_round(rhythm, others - 1, batch - (others - 1))
  }
}
