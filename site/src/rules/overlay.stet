// Successive batches laid over each other: which one has each unit, at each step.
import ./pattern { max_span, needs }
import ./schedule { Rhythm, Schedule, never_shares, start }

pub data Booking { batch: Size, unit: Size, time: Int }

// The steps at which the first `count` batches start.
pub fn starts(rhythm: Rhythm, count: Size) -> List<Int> {
  claim result.size == count
  claim every batch in 0..count { result[batch] == start(rhythm, batch) }

  var found = List<Int>(), time = 0
  for batch in 0..count {
    found.push(time)
    time += rhythm[batch % rhythm.size]
  }

  found
}

// The painted cells of the first `count` batches, each moved along to its batch's start.
pub fn bookings(schedule: Schedule, count: Size) -> List<Booking> {
  claim every booking in result { is_painted(schedule, booking) }
  claim every one in result {
    every other in result {
      if one.unit == other.unit and one.time == other.time { one.batch == other.batch }
    }
  }

  var found = List<Booking>()
  for batch, begins in starts(schedule.rhythm, count) {
    for unit in 0..schedule.pattern.rows.size {
      for step in 0..max_span {
        if schedule.pattern.uses(unit, step) {
          found.push(Booking { batch, unit, time: begins + step })
        }
      }
    }
  }

  prove every one in found {
    every other in found {
      if one.unit == other.unit and one.time == other.time { one.batch == other.batch }
    }
  } by {
    if one.batch != other.batch {
      never_shares(
        schedule,
        one.unit,
        one.time,
        min(one.batch, other.batch),
        max(one.batch, other.batch),
      )
    }
  }

  found
}

spec fn is_painted(schedule: Schedule, booking: Booking) -> Bool {
  needs(schedule.pattern, booking.unit, booking.time - start(schedule.rhythm, booking.batch))
}

// How many batches start before this step.
pub fn batches_before(rhythm: Rhythm, time: Int) -> Size {
  var count: Size = 0, next_start = 0
  while next_start < time {
    next_start += rhythm[count % rhythm.size]
    count += 1
  }

  count
}
