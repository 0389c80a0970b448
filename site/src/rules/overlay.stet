// Successive batches laid over each other: which one has each unit, at each step.
import ./pattern { max_span, needs }
import ./schedule { Rhythm, Schedule, never_shares, start }

pub data Booking { batch: Size, unit: Size, time: Int }

// The steps at which the first `count` batches start.
pub fn starts(rhythm: Rhythm, count: Size) -> List<Int> {
  claim result.size == count
  claim every batch in 0..count { result[batch] == start(rhythm, batch) }

  var found = List<Int>(), time = 0
  for batch in 0..count {
    found.push(time)
    time += rhythm[batch % rhythm.size]
  }

  found
}

// The painted cells of the first `count` batches, each moved along to its batch's start.
pub fn bookings(schedule: Schedule, count: Size) -> List<Booking> {
  claim every booking in result { booking.batch < count and is_painted(schedule, booking) }
  claim every batch in 0..count { has_all_cells(result, schedule, batch) }
  claim has_no_clash(result)

  var found = List<Booking>()
  for batch, begins in starts(schedule.rhythm, count) {
    for unit in 0..schedule.pattern.rows.size {
      for step in 0..max_span {
        if schedule.pattern.uses(unit, step) {
          found.push(Booking { batch, unit, time: begins + step })
        }
      }
    }
  }

  proof painted_cells_never_clash(schedule, found)
  found
}

spec fn is_painted(schedule: Schedule, booking: Booking) -> Bool {
  needs(schedule.pattern, booking.unit, booking.time - start(schedule.rhythm, booking.batch))
}

spec fn has_no_clash(booked: [Booking]) -> Bool {
  every one in booked {
    every other in booked {
      if one.unit == other.unit and one.time == other.time { one.batch == other.batch }
    }
  }
}

proof fn painted_cells_never_clash(schedule: Schedule, booked: [Booking]) {
  require every booking in booked { is_painted(schedule, booking) }
  claim has_no_clash(booked)

  prove every one in booked {
    every other in booked {
      if one.batch < other.batch { one.unit != other.unit or one.time != other.time }
    }
  } by {
    never_shares(schedule, one.unit, one.time, one.batch, other.batch)
  }
}

spec fn is_booked(booked: [Booking], batch: Int, unit: Int, time: Int) -> Bool {
  any booking in booked {
    booking.batch == batch and booking.unit == unit and booking.time == time
  }
}

// None of this batch's cells is left out, so none of its clashes could be hidden.
spec fn has_all_cells(booked: [Booking], schedule: Schedule, batch: Int) -> Bool {
  every unit in 0..schedule.pattern.rows.size {
    every step in 0..max_span {
      if needs(schedule.pattern, unit, step) {
        is_booked(booked, batch, unit, start(schedule.rhythm, batch) + step)
      }
    }
  }
}

// What the overlay draws: all that any batch does before this step, if the rhythm runs for ever.
pub fn bookings_before(schedule: Schedule, end: Int) -> List<Booking> {
  claim every booking in result { booking.time < end and is_painted(schedule, booking) }
  claim every batch: Size {
    every unit in 0..schedule.pattern.rows.size {
      every time in 0..end {
        if needs(schedule.pattern, unit, time - start(schedule.rhythm, batch)) {
          is_booked(result, batch, unit, time)
        }
      }
    }
  }

  claim has_no_clash(result)

  bookings(schedule, batches_before(schedule.rhythm, end)).filter(booking => booking.time < end)
}

// How many batches start before this step.
pub fn batches_before(rhythm: Rhythm, time: Int) -> Size {
  claim every batch: Size { (batch < result) == (start(rhythm, batch) < time) }

  var count: Size = 0, next_start = 0
  while next_start < time {
    next_start += rhythm[count % rhythm.size]
    count += 1
  }

  count
}
