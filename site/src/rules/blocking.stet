// Which gaps are blocked just after a start, and how that changes with the next one.
import ./demand {
  cells_are_the_load, cells_from, demand, demand_is_within_cells, fewer_cells_later, has_room,
  horizon,
}
import ./pattern { Pattern, TimedRow, collides, max_span, needs }
import ./schedule { Gap, Rhythm, is_safe, never_overfills, start }

part proofs/blocking

// Bit g is set for gap g, or for step g of a row.
pub type Bits = u16

// Which other batches started lately. Bit 0 is for one that's a step older than the latest.
type Earlier = u16

// The low half has the gaps at which one more batch would overfill a row. That's all there is to
// know of rows with one unit. For the others it matters which batches are in the plant together,
// and so the high half has the earlier starts.
pub type State = u32

const low_half: State = (1 << max_span) - 1

pub spec fn is_blocked(state: State, gap: Int) -> Bool {
  1 <= gap < max_span and (state >> gap) & 1 == 1
}

pub fn blocks(state: State, gap: Gap) -> Bool {
  claim result == is_blocked(state, gap)

  gap < max_span and (state >> gap) & 1 == 1
}

pub fn blocked_gaps(state: State) -> List<Gap> {
  claim every gap: Gap { result.has(gap) == is_blocked(state, gap) }

  var found = List<Gap>()
  for gap in 1..max_span {
    if blocks(state, gap) { found.push(gap) }
  }

  found
}

// The list that the page shows. Each gap in it has cells to point to, and no other gap has any.
pub fn forbidden_gaps(pattern: Pattern) -> List<Gap> {
  claim every gap: Gap { result.has(gap) == collides(pattern, gap) }

  var found = List<Gap>()
  for gap in 1..max_span {
    if pattern.forbids(gap) { found.push(gap) }
  }

  found
}

// The age of the oldest batch that a state keeps track of.
type Memory = Int where 0 <= it <= max_span - 2

// All that the graph and the search need to know of a pattern.
pub type Blocking {
  memory: Memory,
  // For each set of earlier starts, the gaps that they and the latest batch block.
  blocked: List<Bits>,
  // From this gap up, every gap is safe in every state, and leads back to the first.
  pub readonly clearing: Gap,
}
  claim @blocked.size == 1 << @memory and @memory < @clearing <= max_span
  claim every gaps in @blocked { gaps >> @clearing == 0 }

pub fn Blocking.new(pattern: Pattern) -> Blocking {
  claim is_blocking_of(result, pattern)

  // With one unit in every row, the clearing gap is the one after the last that's forbidden.
  claim if every row in pattern.rows { row.count == 1 } {
    result.clearing == 1 or collides(pattern, result.clearing - 1)
  }

  memory = memory_for(pattern)
  rows = pattern.rows.map(row => bits_of(row))
  blocked = List.filled_by(1 << memory, earlier => blocked_by(pattern, rows, Earlier(earlier)))

  var clearing = memory + 1
  for at, gaps in blocked {
    invariant memory < clearing <= max_span
      and every done in blocked[..at] { done >> clearing == 0 }
    invariant clearing == memory + 1 or any other in blocked { has_bit(other, clearing - 1) }

    while gaps >> clearing != 0 {
      invariant memory < clearing <= max_span
        and every done in blocked[..at] { done >> clearing == 0 }
      invariant clearing == memory + 1
        or gaps >> (clearing - 1) != 0
        or any other in blocked { has_bit(other, clearing - 1) }

      clearing += 1
    }
  }

  prove if (every row in pattern.rows { row.count == 1 }) and clearing > 1 {
    collides(pattern, clearing - 1)
  } by {
    prove memory == 0 and has_bit(blocked[0], clearing - 1)
    prove every row in 0..pattern.rows.size {
      every step in 0..max_span {
        present(pattern, row, 0, max_span, clearing - 1 + step)
          == Int(needs(pattern, row, clearing - 1 + step))
      }
    } by {
      none_is_older(pattern, row, 0, 0, max_span, clearing - 1 + step)
    }
  }

  Blocking { memory, blocked, clearing }
}

// The state with just one batch in the plant, which blocks the forbidden gaps and no others.
pub fn Blocking.first(self) -> State {
  claim never panics

  @blocked[0]
}

// What was blocked comes `gap` steps nearer, and the new batch adds what it blocks, alone or with
// those before it.
pub fn Blocking.after(self, state: State, gap: Gap) -> State {
  claim never panics

  if gap >= max_span { return @first() }
  earlier = (((state >> 16 << 1) | 1) << (gap - 1)) & ((1 << @memory) - 1)
  (earlier << 16) | @blocked[earlier] | ((state & low_half) >> gap)
}

// A batch has to be remembered until it leaves the last cell of a row that the next could crowd.
fn memory_for(pattern: Pattern) -> Memory {
  claim every row in 0..pattern.rows.size { is_remembered(pattern, row, result) }
  claim result == 0 or any row in pattern.rows { row.count > 1 }

  var memory: Memory = 0
  for row in pattern.rows {
    if row.can_be_crowded() { memory = max(memory, row.reach() - 1) }
  }

  memory
}

fn bits_of(row: TimedRow) -> Bits {
  claim are_bits_of(row, result)

  var bits: Bits = 0
  for step, is_used in row.cells {
    if is_used { bits |= 1 << step }
  }

  bits
}

// The gaps that the latest batch and these earlier ones block. `rows` has each row's cells as bits.
fn blocked_by(pattern: Pattern, rows: [Bits], earlier: Earlier) -> Bits {
  proved require rows.size == pattern.rows.size
  proved require every row, cells in rows { are_bits_of(pattern.rows[row], cells) }
  claim result >> max_span == 0 and are_blocked_by(pattern, earlier, result)

  var gaps: Bits = 0
  for row, cells in rows {
    invariant gaps >> max_span == 0 and every gap in 1..max_span {
      has_bit(gaps, gap) == any done in 0..row { crowds(pattern, done, earlier, gap) }
    }

    gaps |= gaps_that_meet(cells, full_steps(pattern, row, cells, earlier))
  }

  gaps
}

// The steps, from the latest start, in which all of a row's units are taken. The batches are
// counted for every step at once.
fn full_steps(pattern: Pattern, row: Size, cells: Bits, earlier: Earlier) -> Bits {
  proved require row < pattern.rows.size and are_bits_of(pattern.rows[row], cells)
  claim every step in 0..2 * max_span {
    has_bit(result, step)
      == (present(pattern, row, earlier, max_span, step) >= pattern.rows[row].count)
  }

  var once = cells, twice: Bits = 0, thrice: Bits = 0
  for age in 1..max_span {
    invariant every step in 0..2 * max_span {
      has_bit(once, step) == (present(pattern, row, earlier, age, step) >= 1)
        and has_bit(twice, step) == (present(pattern, row, earlier, age, step) >= 2)
        and has_bit(thrice, step) == (present(pattern, row, earlier, age, step) >= 3)
    }

    taken: Bits = if (earlier >> (age - 1)) & 1 == 1 { cells >> age } else { 0 }
    thrice |= twice & taken
    twice |= once & taken
    once |= taken
  }

  match pattern.rows[row].count {
    1 => once
    2 => twice
    3 => thrice
  }
}

// The gaps after which one of a new batch's cells would fall on a step that's full.
fn gaps_that_meet(cells: Bits, full: Bits) -> Bits {
  claim result >> max_span == 0
  claim every gap in 1..max_span {
    has_bit(result, gap) == any step in 0..16 { has_bit(cells, step) and has_bit(full, gap + step) }
  }

  var gaps: Bits = 0
  for gap in 1..max_span {
    invariant gaps >> gap == 0
      and every done in 1..gap { has_bit(gaps, done) == ((full >> done) & cells != 0) }

    if (full >> gap) & cells != 0 { gaps |= 1 << gap }
  }

  gaps
}

spec fn are_bits_of(row: TimedRow, cells: Bits) -> Bool {
  every step in 0..16 { has_bit(cells, step) == (row.cells.get(step) == true) }
}

spec fn has_bit(bits: u16, at: Int) -> Bool { 0 <= at < 16 and (bits >> at) & 1 == 1 }

spec fn has_age(earlier: Earlier, age: Int) -> Bool { age == 0 or has_bit(earlier, age - 1) }

// How many of the batches that are younger than `ages` need this row, `step` after the latest
// start.
spec fn present(pattern: Pattern, row: Int, earlier: Earlier, ages: Int, step: Int) -> Int {
  claim result >= 0

  if ages <= 0 { return 0 }
  is_there = has_age(earlier, ages - 1) and needs(pattern, row, step + ages - 1)
  present(pattern, row, earlier, ages - 1, step) + Int(is_there)
}

spec fn crowds(pattern: Pattern, row: Int, earlier: Earlier, gap: Int) -> Bool {
  any step in 0..max_span {
    needs(pattern, row, step)
      and present(pattern, row, earlier, max_span, gap + step) >= pattern.rows[row].count
  }
}

// If the row can be crowded, a batch that's older than this has left it before the next one comes.
spec fn is_remembered(pattern: Pattern, row: Int, memory: Int) -> Bool {
  timed = pattern.rows.get(row) else return true
  not timed.can_be_crowded() or every early in 0..max_span {
    every late in 0..max_span {
      if needs(pattern, row, early) and needs(pattern, row, late) { late - early <= memory + 1 }
    }
  }
}

spec fn are_blocked_by(pattern: Pattern, earlier: Earlier, gaps: Bits) -> Bool {
  every gap in 1..max_span {
    has_bit(gaps, gap) == any row in 0..pattern.rows.size { crowds(pattern, row, earlier, gap) }
  }
}

pub spec fn is_blocking_of(blocking: Blocking, pattern: Pattern) -> Bool {
  (every row in 0..pattern.rows.size { is_remembered(pattern, row, blocking.memory) })
    and every earlier, gaps in blocking.blocked { are_blocked_by(pattern, Earlier(earlier), gaps) }
}

// The state just after this batch has started.
pub spec fn state_at(blocking: Blocking, rhythm: Rhythm, batch: Int) -> State {
  if batch <= 0 { return blocking.first() }
  blocking.after(state_at(blocking, rhythm, batch - 1), rhythm[(batch - 1) % rhythm.size])
}

// Whether one more batch, this long after the given one, would find all of some row's units taken.
pub spec fn would_overfill(pattern: Pattern, rhythm: Rhythm, batch: Int, gap: Int) -> Bool {
  any row in 0..pattern.rows.size {
    any step in 0..max_span {
      needs(pattern, row, step)
        and demand(pattern, rhythm, row, batch + 1, start(rhythm, batch) + gap + step)
          >= pattern.rows[row].count
    }
  }
}

// What the states are for. As any rhythm runs, safe or not, each one blocks just the gaps that
// would overfill a row.
pub proof fn blocks_just_what_overfills(
  pattern: Pattern,
  blocking: Blocking,
  rhythm: Rhythm,
  batch: Int,
  gap: Int,
) {
  require is_blocking_of(blocking, pattern) and batch >= 0 and gap >= 1
  decreases batch
  claim is_blocked(state_at(blocking, rhythm, batch), gap)
    == would_overfill(pattern, rhythm, batch, gap)

  own_gaps_or_older(pattern, blocking, rhythm, batch, gap)
  if batch > 0 {
    last = rhythm[(batch - 1) % rhythm.size]
    blocks_just_what_overfills(pattern, blocking, rhythm, batch - 1, last + gap)
    what_is_blocked_after(blocking, state_at(blocking, rhythm, batch - 1), last, gap)
  }
}

// With one batch in the plant, a row of several units blocks nothing.
pub proof fn first_blocks_what_is_forbidden(pattern: Pattern, blocking: Blocking, gap: Int) {
  require is_blocking_of(blocking, pattern) and gap >= 1
  claim is_blocked(blocking.first(), gap) == collides(pattern, gap)

  blocks_just_what_overfills(pattern, blocking, [1], 0, gap)
}

// A safe rhythm never starts a batch at a gap that its state has blocked.
pub proof fn is_never_blocked(pattern: Pattern, blocking: Blocking, rhythm: Rhythm, batch: Int) {
  require is_blocking_of(blocking, pattern) and is_safe(pattern, rhythm) and batch >= 0
  claim not is_blocked(state_at(blocking, rhythm, batch), rhythm[batch % rhythm.size])

  gap = rhythm[batch % rhythm.size]
  blocks_just_what_overfills(pattern, blocking, rhythm, batch, gap)
  prove every row, timed in pattern.rows {
    every step in 0..max_span {
      if needs(pattern, row, step) {
        demand(pattern, rhythm, row, batch + 1, start(rhythm, batch) + gap + step) < timed.count
      }
    }
  } by {
    never_overfills(pattern, rhythm, row, batch + 2, start(rhythm, batch) + gap + step)
  }
}

// No state blocks the clearing gap or a longer one, and each of those leads back to the first.
pub proof fn long_gaps_clear(blocking: Blocking, rhythm: Rhythm, batch: Int, gap: Gap) {
  require batch >= 0 and gap >= blocking.clearing
  claim not is_blocked(state_at(blocking, rhythm, batch), gap)
  claim blocking.after(state_at(blocking, rhythm, batch), gap) == blocking.first()

  stays_below_clearing(blocking, rhythm, batch)
  clears(blocking, state_at(blocking, rhythm, batch), gap)
}

// Whether a rhythm is safe depends on what's blocked alone, and not on the cells behind it.
pub proof fn same_blocking_is_as_safe(blocking: Blocking, one: Pattern, other: Pattern) {
  require is_blocking_of(blocking, one) and is_blocking_of(blocking, other)
  claim every rhythm: Rhythm { is_safe(one, rhythm) == is_safe(other, rhythm) }

  prove every rhythm: Rhythm { is_safe(one, rhythm) == is_safe(other, rhythm) } by {
    // Each pattern is safe wherever the other is.
    if is_safe(one, rhythm) { is_safe_too(blocking, one, other, rhythm) }
    if is_safe(other, rhythm) { is_safe_too(blocking, other, one, rhythm) }
  }
}
