part of blocking

spec fn earlier_of(state: State) -> Earlier { Earlier(state >> 16) }

proof fn what_is_blocked_after(blocking: Blocking, state: State, gap: Gap, next: Int) {
  require next >= 1
  claim earlier_of(blocking.after(state, gap)) < blocking.blocked.size
  claim is_blocked(blocking.after(state, gap), next)
    == (has_bit(blocking.blocked[earlier_of(blocking.after(state, gap))], next)
      or is_blocked(state, gap + next))
}

proof fn stays_below_clearing(blocking: Blocking, rhythm: Rhythm, batch: Int) {
  claim (state_at(blocking, rhythm, batch) & low_half) >> blocking.clearing == 0
  claim earlier_of(state_at(blocking, rhythm, batch)) < blocking.blocked.size

  if batch > 0 {
    stays_below_clearing(blocking, rhythm, batch - 1)
    clears(blocking, state_at(blocking, rhythm, batch - 1), rhythm[(batch - 1) % rhythm.size])
  }
}

proof fn clears(blocking: Blocking, state: State, gap: Gap) {
  require (state & low_half) >> blocking.clearing == 0
  claim (blocking.after(state, gap) & low_half) >> blocking.clearing == 0
  claim earlier_of(blocking.after(state, gap)) < blocking.blocked.size
  claim if gap >= blocking.clearing {
    not is_blocked(state, gap) and blocking.after(state, gap) == blocking.first()
  }
}

// Counting ages beyond those that are remembered adds nothing.
proof fn none_is_older(
  pattern: Pattern,
  row: Int,
  earlier: Earlier,
  memory: Memory,
  ages: Int,
  step: Int,
) {
  require earlier < 1 << memory and memory < ages
  decreases ages
  claim present(pattern, row, earlier, ages, step)
    == present(pattern, row, earlier, memory + 1, step)

  if ages > memory + 1 { none_is_older(pattern, row, earlier, memory, ages - 1, step) }
}

proof fn present_after(
  pattern: Pattern,
  row: Int,
  blocking: Blocking,
  state: State,
  gap: Gap,
  ages: Int,
  step: Int,
) {
  require 1 <= ages <= blocking.memory + 1
  decreases ages
  claim present(pattern, row, earlier_of(blocking.after(state, gap)), ages, step)
    == Int(needs(pattern, row, step))
      + present(pattern, row, earlier_of(state), ages - gap, step + gap)

  if ages > 1 {
    present_after(pattern, row, blocking, state, gap, ages - 1, step)
  }
}

// The batches that a state remembers are really there, and any others are at later cells.
proof fn present_is_demand(
  pattern: Pattern,
  row: Int,
  blocking: Blocking,
  rhythm: Rhythm,
  batch: Int,
  ages: Int,
  step: Int,
) {
  spec remembered = present(pattern, row, earlier_of(state_at(blocking, rhythm, batch)), ages, step)
  spec all = demand(pattern, rhythm, row, batch + 1, start(rhythm, batch) + step)

  require 0 <= row < pattern.rows.size and batch >= 0 and ages <= blocking.memory + 1 and step >= 0
  decreases batch

  claim remembered <= all <= remembered + cells_from(pattern, row, step + ages)
  claim if ages >= 1 { remembered >= Int(needs(pattern, row, step)) }

  if ages <= 0 {
    demand_is_within_cells(pattern, rhythm, row, batch, step)
  } else if batch > 0 {
    gap = rhythm[(batch - 1) % rhythm.size]
    present_after(pattern, row, blocking, state_at(blocking, rhythm, batch - 1), gap, ages, step)
    present_is_demand(pattern, row, blocking, rhythm, batch - 1, ages - gap, step + gap)
  }
}

proof fn no_cells_from(pattern: Pattern, row: Int, step: Int) {
  require every late in step..max_span { not needs(pattern, row, late) }
  decreases max_span - step
  claim cells_from(pattern, row, step) == 0

  if step < max_span { no_cells_from(pattern, row, step + 1) }
}

// A new batch finds a row full just when the batches that are remembered fill it, or those before
// the latest do.
proof fn full_by_own_or_older(
  pattern: Pattern,
  blocking: Blocking,
  rhythm: Rhythm,
  batch: Int,
  gap: Int,
  row: Int,
  step: Int,
) {
  spec time = start(rhythm, batch) + gap + step
  spec earlier = earlier_of(state_at(blocking, rhythm, batch))

  require batch >= 0
    and gap >= 1
    and needs(pattern, row, step)
    and is_remembered(pattern, row, blocking.memory)

  claim (demand(pattern, rhythm, row, batch + 1, time) >= pattern.rows[row].count)
    == (present(pattern, row, earlier, max_span, gap + step) >= pattern.rows[row].count
      or demand(pattern, rhythm, row, batch, time) >= pattern.rows[row].count)

  timed = pattern.rows[row]
  none_is_older(pattern, row, earlier, blocking.memory, max_span, gap + step)
  present_is_demand(pattern, row, blocking, rhythm, batch, blocking.memory + 1, gap + step)
  if timed.can_be_crowded() {
    no_cells_from(pattern, row, gap + step + blocking.memory + 1)
  } else if timed.count > 1 {
    // It has a unit for each cell, and no earlier batch is at the new one's.
    demand_is_within_cells(pattern, rhythm, row, batch, gap + step)
    fewer_cells_later(pattern, row, step + 1, gap + step)
    fewer_cells_later(pattern, row, 0, step)
    cells_are_the_load(pattern, row, 0)
  }
}

proof fn own_gaps_or_older(
  pattern: Pattern,
  blocking: Blocking,
  rhythm: Rhythm,
  batch: Int,
  gap: Int,
) {
  spec earlier = earlier_of(state_at(blocking, rhythm, batch))

  require is_blocking_of(blocking, pattern) and batch >= 0 and gap >= 1

  claim earlier < blocking.blocked.size
  claim would_overfill(pattern, rhythm, batch, gap)
    == (has_bit(blocking.blocked[earlier], gap)
      or (batch > 0
        and would_overfill(pattern, rhythm, batch - 1, rhythm[(batch - 1) % rhythm.size] + gap)))

  prove every row, timed in pattern.rows {
    every step in 0..max_span {
      if needs(pattern, row, step) {
        (demand(pattern, rhythm, row, batch + 1, start(rhythm, batch) + gap + step) >= timed.count)
          == (present(pattern, row, earlier, max_span, gap + step) >= timed.count
            or demand(pattern, rhythm, row, batch, start(rhythm, batch) + gap + step)
              >= timed.count)
      }
    }
  } by {
    full_by_own_or_older(pattern, blocking, rhythm, batch, gap, row, step)
  }
}

proof fn is_safe_too(blocking: Blocking, one: Pattern, other: Pattern, rhythm: Rhythm) {
  require is_blocking_of(blocking, one) and is_blocking_of(blocking, other) and is_safe(one, rhythm)
  claim is_safe(other, rhythm)

  prove every row, timed in other.rows {
    every time in 0..horizon(rhythm) { demand(other, rhythm, row, time + 1, time) <= timed.count }
  } by {
    has_room_too(blocking, one, other, rhythm, row, time + 1, time)
  }
}

// Each batch starts at a gap that isn't blocked, and so finds a unit free.
proof fn has_room_too(
  blocking: Blocking,
  one: Pattern,
  other: Pattern,
  rhythm: Rhythm,
  row: Int,
  batches: Int,
  time: Int,
) {
  require is_blocking_of(blocking, one) and is_blocking_of(blocking, other) and is_safe(one, rhythm)
  require 0 <= row < other.rows.size and batches >= 0
  decreases batches
  claim demand(other, rhythm, row, batches, time) <= other.rows[row].count

  if batches > 1 {
    has_room_too(blocking, one, other, rhythm, row, batches - 1, time)
    is_never_blocked(one, blocking, rhythm, batches - 2)
    blocks_just_what_overfills(
      other,
      blocking,
      rhythm,
      batches - 2,
      rhythm[(batches - 2) % rhythm.size],
    )
  }
}
