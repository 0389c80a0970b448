// Which gaps are blocked just after a start, and how that changes with the next one.
import ./demand { demand }
import ./pattern { Pattern, Row, collides, max_span, needs }
import ./schedule { Gap, Rhythm, is_safe, start }

// Bit g is set for gap g, or for step g of a row.
pub type Bits = u16

// Which other batches started lately. Bit 0 is for one that's a step older than the latest.
type Earlier = u16

// The low half has the gaps at which one more batch would overfill a row. That's all there is to
// know of rows with one unit. For the others it matters which batches are in the plant together,
// and so the high half has the earlier starts.
pub type State = u32

const low_half: State = (1 << max_span) - 1

pub spec fn is_blocked(state: State, gap: Int) -> Bool {
  1 <= gap < max_span and (state >> gap) & 1 == 1
}

pub fn blocks(state: State, gap: Gap) -> Bool {
  claim result == is_blocked(state, gap)

  gap < max_span and (state >> gap) & 1 == 1
}

pub fn blocked_gaps(state: State) -> List<Gap> {
  claim every gap: Gap { result.has(gap) == is_blocked(state, gap) }

  var found = List<Gap>()
  for gap in 1..max_span {
    if blocks(state, gap) { found.push(gap) }
  }

  found
}

// The list that the page shows. Each gap in it has cells to point to, and no other gap has any.
pub fn forbidden_gaps(pattern: Pattern) -> List<Gap> {
  claim every gap: Gap { result.has(gap) == collides(pattern, gap) }

  var found = List<Gap>()
  for gap in 1..max_span {
    if pattern.forbids(gap) { found.push(gap) }
  }

  found
}

// The age of the oldest batch that a state keeps track of.
type Memory = Int where 0 <= it <= max_span - 2

// All that the graph and the search need to know of a pattern.
pub type Blocking {
  memory: Memory,
  // For each set of earlier starts, the gaps that they and the latest batch block.
  blocked: List<Bits>,
  // From this gap up, every gap is safe in every state, and leads back to the first.
  pub readonly clearing: Gap,
}
  claim @blocked.size == 1 << @memory and @memory < @clearing <= max_span
  claim every gaps in @blocked { gaps >> @clearing == 0 }

pub fn Blocking.new(pattern: Pattern) -> Blocking {
  claim is_blocking_of(result, pattern)

  // With one unit in every row, the clearing gap is the one after the last that's forbidden.
  claim if every row in pattern.rows { row.count == 1 } {
    result.clearing == 1 or collides(pattern, result.clearing - 1)
  }

  memory = memory_for(pattern)
  var blocked = List.filled(1 << memory, Bits(0))
  for row in pattern.rows {
    cells = bits_of(row)
    for earlier, edit gaps in blocked {
      gaps |= gaps_that_meet(cells, full_steps(cells, row.count, Earlier(earlier)))
    }
  }

  var clearing = memory + 1
  for gaps in blocked {
    while gaps >> clearing != 0 { clearing += 1 }
  }

  Blocking { memory, blocked, clearing }
}

// The state with just one batch in the plant, which blocks the forbidden gaps and no others.
pub fn Blocking.first(self) -> State { @blocked[0] }

// What was blocked comes `gap` steps nearer, and the new batch adds what it blocks, alone or with
// those before it.
pub fn Blocking.after(self, state: State, gap: Gap) -> State {
  if gap >= max_span { return @first() }
  earlier = (((state >> 16 << 1) | 1) << (gap - 1)) & ((1 << @memory) - 1)
  (earlier << 16) | @blocked[earlier] | ((state & low_half) >> gap)
}

// A batch has to be remembered until it leaves the last cell of a row that the next could crowd.
fn memory_for(pattern: Pattern) -> Memory {
  claim every unit in 0..pattern.rows.size { is_remembered(pattern, unit, result) }

  var memory: Memory = 0
  for row in pattern.rows {
    if row.can_be_crowded() { memory = max(memory, row.reach() - 1) }
  }

  memory
}

fn bits_of(row: Row) -> Bits {
  claim every step in 0..16 { has_bit(result, step) == (row.cells.get(step) == true) }

  var bits: Bits = 0
  for step, is_used in row.cells {
    if is_used { bits |= 1 << step }
  }

  bits
}

// The steps, from the latest start, in which all of a row's units are taken. The batches are
// counted for every step at once.
fn full_steps(cells: Bits, count: Int, earlier: Earlier) -> Bits {
  var once = cells, twice: Bits = 0, thrice: Bits = 0
  for age in 1..max_span {
    if (earlier >> (age - 1)) & 1 == 0 { continue }
    thrice |= twice & (cells >> age)
    twice |= once & (cells >> age)
    once |= cells >> age
  }

  match count {
    1 => once
    2 => twice
    else => thrice
  }
}

// The gaps after which one of a new batch's cells would fall on a step that's full.
fn gaps_that_meet(cells: Bits, full: Bits) -> Bits {
  var gaps: Bits = 0
  for gap in 1..max_span {
    if (full >> gap) & cells != 0 { gaps |= 1 << gap }
  }

  gaps
}

spec fn has_bit(bits: u16, at: Int) -> Bool { 0 <= at < 16 and (bits >> at) & 1 == 1 }

spec fn has_age(earlier: Earlier, age: Int) -> Bool { age == 0 or has_bit(earlier, age - 1) }

// How many of the batches that are younger than `ages` need this row, `step` after the latest
// start.
spec fn present(pattern: Pattern, unit: Int, earlier: Earlier, ages: Int, step: Int) -> Int {
  claim result >= 0

  if ages <= 0 { return 0 }
  is_there = has_age(earlier, ages - 1) and needs(pattern, unit, step + ages - 1)
  present(pattern, unit, earlier, ages - 1, step) + Int(is_there)
}

spec fn crowds(pattern: Pattern, unit: Int, earlier: Earlier, gap: Int) -> Bool {
  any step in 0..max_span {
    needs(pattern, unit, step)
      and present(pattern, unit, earlier, max_span, gap + step) >= pattern.rows[unit].count
  }
}

// If the row can be crowded, a batch that's older than this has left it before the next one comes.
spec fn is_remembered(pattern: Pattern, unit: Int, memory: Int) -> Bool {
  row = pattern.rows.get(unit) else return true
  not row.can_be_crowded() or every early in 0..max_span {
    every late in 0..max_span {
      if needs(pattern, unit, early) and needs(pattern, unit, late) { late - early <= memory + 1 }
    }
  }
}

pub spec fn is_blocking_of(blocking: Blocking, pattern: Pattern) -> Bool {
  (every unit in 0..pattern.rows.size { is_remembered(pattern, unit, blocking.memory) })
    and every earlier, gaps in blocking.blocked {
      every gap in 1..max_span {
        has_bit(gaps, gap)
          == any unit in 0..pattern.rows.size { crowds(pattern, unit, Earlier(earlier), gap) }
      }
    }
}

// The state just after this batch has started.
pub spec fn state_at(blocking: Blocking, rhythm: Rhythm, batch: Int) -> State {
  if batch <= 0 { return blocking.first() }
  blocking.after(state_at(blocking, rhythm, batch - 1), rhythm[(batch - 1) % rhythm.size])
}

// Whether one more batch, this long after the given one, would find all of some row's units taken.
pub spec fn would_overfill(pattern: Pattern, rhythm: Rhythm, batch: Int, gap: Int) -> Bool {
  any unit in 0..pattern.rows.size {
    any step in 0..max_span {
      needs(pattern, unit, step)
        and demand(pattern, rhythm, unit, batch + 1, start(rhythm, batch) + gap + step)
          >= pattern.rows[unit].count
    }
  }
}

pub proof fn blocks_just_what_overfills(
  pattern: Pattern,
  blocking: Blocking,
  rhythm: Rhythm,
  batch: Int,
  gap: Int,
) {
  require is_blocking_of(blocking, pattern) and batch >= 0 and gap >= 1
  claim is_blocked(state_at(blocking, rhythm, batch), gap)
    == would_overfill(pattern, rhythm, batch, gap)
}

// Whether a rhythm is safe depends on what's blocked alone, and not on the cells behind it.
pub proof fn same_blocking_is_as_safe(blocking: Blocking, one: Pattern, other: Pattern) {
  require is_blocking_of(blocking, one) and is_blocking_of(blocking, other)
  claim every rhythm: Rhythm { is_safe(one, rhythm) == is_safe(other, rhythm) }
}
