part of overlay

// If two cells fell in one place, the earlier one's counterpart in a later round would clash with
// the other.
proof fn never_meet_when_wrapped(schedule: Schedule, rounds: Int, one: Booking, other: Booking) {
  require rounds > 0 and max(one.batch, other.batch) < rounds * schedule.rhythm.size
  require is_painted(schedule, one) and is_painted(schedule, other)
  require one.unit == other.unit and one.time <= other.time
  require one.time % (rounds * schedule.rhythm.sum())
    == other.time % (rounds * schedule.rhythm.sum())
  claim one == other

  period = rounds * schedule.rhythm.sum()
  turns = other.time / period - one.time / period

  // The two are a whole number of turns of the wheel apart.
  prove turns >= 0 and other.time == one.time + turns * period
  rounds_later(schedule.rhythm, one.batch, turns * rounds)
  counterpart = one.batch + turns * rounds * schedule.rhythm.size
  if counterpart != other.batch {
    never_shares(
      schedule,
      one.unit,
      other.time,
      min(counterpart, other.batch),
      max(counterpart, other.batch),
    )
  }
}
