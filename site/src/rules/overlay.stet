// Successive batches laid over each other: which one has each unit, at each step.
import ./letters { Holders, Letter, is_roster, letter_of, roster }
import ./pattern { max_span, max_units, needs }
import ./schedule { Rhythm, Schedule, rounds_later, start }

part proofs/overlay

// `letter` says which of the row's units the batch has.
pub data Booking { batch: Size, row: Size, letter: Letter, time: Int }

// The steps at which the first `count` batches start.
pub fn starts(rhythm: Rhythm, count: Size) -> List<Int> {
  claim result.size == count
  claim every batch in 0..count { result[batch] == start(rhythm, batch) }

  var found = List<Int>(), time = 0
  for batch in 0..count {
    found.push(time)
    time += rhythm[batch % rhythm.size]
  }

  found
}

// The painted and held cells of the first `count` batches, each moved along to its batch's start.
pub fn bookings(schedule: Schedule, count: Size) -> List<Booking> {
  claim every booking in result { booking.batch < count and is_needed(schedule, booking) }
  claim every batch in 0..count { has_all_cells(result, schedule, batch) }
  claim has_no_clash(result) and keeps_its_unit(result)
  claim has_no_repeats(result)

  beginnings = starts(schedule.rhythm, count)
  rows = rosters(schedule, (beginnings.last() else 0) + max_span)
  var found = List<Booking>()
  for batch, begins in beginnings {
    invariant every it in found {
      it.batch < batch and is_needed(schedule, it) and is_in(rows, it)
    }

    invariant has_no_repeats(found)
      and every done in 0..batch { has_all_cells(found, schedule, done) }

    found.append(cells_of(schedule, rows, batch, begins))
  }

  proof rosters_keep_batches_apart(schedule, rows, found)
  found
}

// One batch's cells, each in the unit that the rosters give it.
fn cells_of(schedule: Schedule, rows: [List<Holders>], batch: Size, begins: Int) -> List<Booking> {
  proved require begins == start(schedule.rhythm, batch)
    and are_rosters(schedule, rows, begins + max_span)
  claim every it in result {
    it.batch == batch and is_needed(schedule, it) and is_in(rows, it)
  }

  claim has_all_cells(result, schedule, batch) and has_no_repeats(result)

  var found = List<Booking>()
  for row in 0..schedule.pattern.rows.size {
    invariant has_no_repeats(found) and every it in found { it.row < row }
    invariant every it in found {
      it.batch == batch and is_needed(schedule, it) and is_in(rows, it)
    }

    for step in 0..max_span {
      if schedule.pattern.uses(row, step) {
        time = begins + step
        found.push(Booking { batch, row, letter: letter_of(batch, rows[row][time]), time })
      }
    }
  }

  found
}

fn rosters(schedule: Schedule, end: Size) -> List<List<Holders>> {
  claim are_rosters(schedule, result, end)

  List.filled_by(schedule.pattern.rows.size, row => roster(schedule, row, end))
}

// There's one for each row, up to this step at least.
spec fn are_rosters(schedule: Schedule, rows: [List<Holders>], end: Int) -> Bool {
  rows.size == schedule.pattern.rows.size
    and every row, steps in rows { steps.size >= end and is_roster(schedule, row, steps) }
}

spec fn is_in(rows: [List<Holders>], booking: Booking) -> Bool {
  Booking { batch, row, letter, time } = booking
  row < rows.size
    and 0 <= time < rows[row].size
    and letter < rows[row][time].size
    and rows[row][time][letter] == batch
}

// The batch needs the row then, and the letter is one that the row has.
spec fn is_needed(schedule: Schedule, booking: Booking) -> Bool {
  needs(schedule.pattern, booking.row, booking.time - start(schedule.rhythm, booking.batch))
    and booking.letter < schedule.pattern.rows[booking.row].count
}

spec fn has_no_clash(booked: [Booking]) -> Bool {
  every one in booked {
    every other in booked {
      if one.row == other.row and one.letter == other.letter and one.time == other.time {
        one.batch == other.batch
      }
    }
  }
}

// The harm: a batch is moved to another unit in the middle of a visit, or is in two at once.
spec fn keeps_its_unit(booked: [Booking]) -> Bool {
  every one in booked {
    every other in booked {
      if one.batch == other.batch and one.row == other.row and 0 <= other.time - one.time <= 1 {
        one.letter == other.letter
      }
    }
  }
}

spec fn has_no_repeats(booked: [Booking]) -> Bool {
  every later in 0..booked.size {
    every earlier in 0..later { booked[earlier] != booked[later] }
  }
}

spec fn is_booked(booked: [Booking], batch: Int, row: Int, time: Int) -> Bool {
  any booking in booked {
    booking.batch == batch and booking.row == row and booking.time == time
  }
}

// None of this batch's cells is left out, so none of its clashes could be hidden.
spec fn has_all_cells(booked: [Booking], schedule: Schedule, batch: Int) -> Bool {
  every row in 0..schedule.pattern.rows.size {
    every step in 0..max_span {
      if needs(schedule.pattern, row, step) {
        is_booked(booked, batch, row, start(schedule.rhythm, batch) + step)
      }
    }
  }
}

// What the overlay draws: all that any batch does before this step, if the rhythm runs for ever.
pub fn bookings_before(schedule: Schedule, end: Int) -> List<Booking> {
  claim every booking in result { booking.time < end and is_needed(schedule, booking) }
  claim every batch: Size {
    every row in 0..schedule.pattern.rows.size {
      every time in 0..end {
        if needs(schedule.pattern, row, time - start(schedule.rhythm, batch)) {
          is_booked(result, batch, row, time)
        }
      }
    }
  }

  claim has_no_clash(result) and keeps_its_unit(result)

  bookings(schedule, batches_before(schedule.rhythm, end)).filter(booking => booking.time < end)
}

// What the wheel draws: whole rounds, with the cells that run past their end brought round to the
// beginning. Even so, no place is taken twice, by two batches or by one that meets its own tail.
// The letters are those of one turn of the wheel, in a plant that has settled down.
pub fn wrapped(schedule: Schedule, rounds: Size) -> List<Booking> {
  require rounds > 0
  spec period = rounds * schedule.rhythm.sum()
  claim every booking in result {
    any step in 0..max_span {
      needs(schedule.pattern, booking.row, step)
        and booking.letter < schedule.pattern.rows[booking.row].count
        and booking.time == (start(schedule.rhythm, booking.batch) + step) % period
    }
  }

  claim every batch in 0..rounds * schedule.rhythm.size {
    every row in 0..schedule.pattern.rows.size {
      every step in 0..max_span {
        if needs(schedule.pattern, row, step) {
          is_booked(result, batch, row, (start(schedule.rhythm, batch) + step) % period)
        }
      }
    }
  }

  claim every later in 0..result.size {
    every earlier in 0..later {
      result[earlier].row != result[later].row
        or result[earlier].letter != result[later].letter
        or result[earlier].time != result[later].time
    }
  }

  length = rounds * schedule.rhythm.sum()
  turn = settling_time(schedule.rhythm).ceil_div(length)
  rows = rosters(schedule, (turn + 1) * length)
  straight = bookings(schedule, rounds * schedule.rhythm.size)
  var found = List<Booking>()
  for at, booking in straight {
    invariant found.size == at
    invariant every done, it in found {
      is_wrapped(schedule, rows, rounds, turn, straight[done], it)
    }

    found.push(wrap(schedule, rows, rounds, turn, booking))
  }

  prove every later in 0..found.size {
    every earlier in 0..later { not is_same_place(found[earlier], found[later]) }
  } by {
    never_meet_when_wrapped(
      schedule,
      rows,
      rounds,
      turn,
      straight[earlier],
      straight[later],
      found[earlier],
      found[later],
    )
  }

  found
}

// In the given turn, a cell is taken by its batch's counterpart from as many turns before as the
// cell has wrapped.
fn wrap(
  schedule: Schedule,
  rows: [List<Holders>],
  rounds: Size,
  turn: Size,
  booking: Booking,
) -> Booking {
  proved require rounds > 0 and is_needed(schedule, booking)
  proved require are_rosters(schedule, rows, (turn + 1) * (rounds * schedule.rhythm.sum()))
  claim is_wrapped(schedule, rows, rounds, turn, booking, result)

  length = rounds * schedule.rhythm.sum()
  time = booking.time % length
  later_rounds = Size(turn - booking.time / length) * rounds
  counterpart = booking.batch + later_rounds * schedule.rhythm.size
  proof rounds_later(schedule.rhythm, booking.batch, later_rounds)
  prove needs(
    schedule.pattern,
    booking.row,
    turn * length + time - start(schedule.rhythm, counterpart),
  )
  letter = letter_of(counterpart, rows[booking.row][turn * length + time])
  Booking { ..booking, time, letter }
}

// By this step the plant has filled up, and its letters have fallen into their cycle.
fn settling_time(rhythm: Rhythm) -> Size { max_span + max_units * rhythm.sum() }

// A row's letters come round again within 3 rounds, so all the rows' do within 6.
const most_rounds = 6

// The fewest rounds after which every unit has the counterpart of the batch that it had. A wheel
// needs a multiple of these, or a visit that crosses its top would change rings there.
pub fn rounds_of_letters(schedule: Schedule) -> Size {
  (period, from) = (schedule.rhythm.sum(), settling_time(schedule.rhythm))
  rows = rosters(schedule, from + most_rounds * period + 1)
  for rounds in 1..most_rounds {
    batches = rounds * schedule.rhythm.size
    is_repeated = rows.all(
      steps => steps[from + rounds * period]
        == steps[from].map(holder => holder.map(batch => Size(batch + batches)))
    )
    if is_repeated { return rounds }
  }

  most_rounds
}

// How many batches start before this step.
pub fn batches_before(rhythm: Rhythm, time: Int) -> Size {
  claim every batch: Size { (batch < result) == (start(rhythm, batch) < time) }

  var count: Size = 0, next_start = 0
  while next_start < time {
    next_start += rhythm[count % rhythm.size]
    count += 1
  }

  count
}
