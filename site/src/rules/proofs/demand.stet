part of demand

// More batches need a row no less, and those that haven't yet started add nothing.
pub proof fn demand_grows(
  pattern: Pattern,
  rhythm: Rhythm,
  row: Int,
  fewer: Int,
  more: Int,
  time: Int,
) {
  require fewer <= more
  decreases more - fewer
  claim demand(pattern, rhythm, row, fewer, time) <= demand(pattern, rhythm, row, more, time)
  claim if time < fewer {
    demand(pattern, rhythm, row, fewer, time) == demand(pattern, rhythm, row, more, time)
  }

  if fewer < more { demand_grows(pattern, rhythm, row, fewer, more - 1, time) }
}

// Batches that are in a row together are each at a different one of its cells.
pub proof fn demand_is_within_cells(
  pattern: Pattern,
  rhythm: Rhythm,
  row: Int,
  batch: Int,
  step: Int,
) {
  require 0 <= row < pattern.rows.size and batch >= 0 and step >= 0
  claim demand(pattern, rhythm, row, batch + 1, start(rhythm, batch) + step)
    <= cells_from(pattern, row, step)

  if batch > 0 {
    gap = rhythm[(batch - 1) % rhythm.size]
    demand_is_within_cells(pattern, rhythm, row, batch - 1, step + gap)
  }
}

// How many cells a row has from this step on.
pub spec fn cells_from(pattern: Pattern, row: Int, step: Int) -> Int {
  decreases max_span - step
  claim result >= 0

  if step >= max_span {
    0
  } else {
    Int(needs(pattern, row, step)) + cells_from(pattern, row, step + 1)
  }
}

pub proof fn fewer_cells_later(pattern: Pattern, row: Int, early: Int, late: Int) {
  require early <= late
  decreases late - early
  claim cells_from(pattern, row, late) <= cells_from(pattern, row, early)

  if early < late { fewer_cells_later(pattern, row, early + 1, late) }
}

pub proof fn cells_are_the_load(pattern: Pattern, row: Int, step: Int) {
  require 0 <= row < pattern.rows.size and 0 <= step <= max_span
  decreases max_span - step
  claim cells_from(pattern, row, step)
    == pattern.rows[row].cells[min(step, pattern.rows[row].cells.size)..].count(is_used => is_used)

  if step < max_span { cells_are_the_load(pattern, row, step + 1) }
}

// Once the plant has filled up, each round needs what the one before it did.
pub proof fn demand_repeats(pattern: Pattern, rhythm: Rhythm, row: Int, batches: Int, time: Int) {
  require 0 <= row < pattern.rows.size and batches >= 0 and time >= max_span
  claim demand(pattern, rhythm, row, batches + rhythm.size, time + rhythm.sum())
    == demand(pattern, rhythm, row, batches, time)

  if batches > 0 {
    demand_repeats(pattern, rhythm, row, batches - 1, time)
    rounds_later(rhythm, batches - 1, 1)
  } else {
    rounds_later(rhythm, 0, 1)
    last = rhythm.size - 1
    demand_is_within_cells(pattern, rhythm, row, last, time + rhythm.sum() - start(rhythm, last))
  }
}

// Each of these batches needs the row then, and so adds one to its demand.
pub proof fn all_are_counted(
  pattern: Pattern,
  rhythm: Rhythm,
  row: Int,
  time: Int,
  listed: [Size],
  batches: Int,
) {
  require is_in_order(listed)
  require every batch in listed {
    batch < batches and needs(pattern, row, time - start(rhythm, batch))
  }

  decreases listed.size
  claim listed.size <= demand(pattern, rhythm, row, batches, time)

  if listed.last() is some(last) {
    all_are_counted(pattern, rhythm, row, time, listed[..listed.size - 1], last)
    demand_grows(pattern, rhythm, row, last + 1, batches, time)
  }
}
