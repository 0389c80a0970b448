part of overlay

proof fn rosters_keep_batches_apart(schedule: Schedule, rows: [List<Holders>], booked: [Booking]) {
  require are_rosters(schedule, rows, 0) and every booking in booked { is_in(rows, booking) }
  claim has_no_clash(booked) and keeps_its_unit(booked)
}

// `bent` is this cell on the wheel, in the unit that its batch's counterpart has in the given turn.
spec fn is_wrapped(
  schedule: Schedule,
  rows: [List<Holders>],
  rounds: Int,
  turn: Int,
  cell: Booking,
  bent: Booking,
) -> Bool {
  length = rounds * schedule.rhythm.sum()
  length > 0
    and bent.batch == cell.batch
    and bent.row == cell.row
    and bent.time == cell.time % length
    and bent.letter < (schedule.pattern.rows.get(cell.row)?.count else 0)
    and rows.get(cell.row) is some(steps)
    and steps.get(turn * length + bent.time) is some(holders)
    and holders.get(bent.letter) is some(some(holder))
    and holder == cell.batch + (turn - cell.time / length) * rounds * schedule.rhythm.size
}

spec fn is_same_place(one: Booking, other: Booking) -> Bool {
  one.row == other.row and one.letter == other.letter and one.time == other.time
}

// Two cells in one place have one counterpart, so they're of one batch, and wrapped as many times.
proof fn never_meet_when_wrapped(
  schedule: Schedule,
  rows: [List<Holders>],
  rounds: Int,
  turn: Int,
  one: Booking,
  other: Booking,
  bent: Booking,
  other_bent: Booking,
) {
  require rounds > 0 and max(one.batch, other.batch) < rounds * schedule.rhythm.size
  require is_wrapped(schedule, rows, rounds, turn, one, bent)
  require is_wrapped(schedule, rows, rounds, turn, other, other_bent)
  claim if is_same_place(bent, other_bent) { one.batch == other.batch and one.time == other.time }

  // Their batches would differ by whole turns, and both are in the first.
  length = rounds * schedule.rhythm.sum()
  turns = other.time / length - one.time / length
  prove if is_same_place(bent, other_bent) {
    other.batch - one.batch == turns * (rounds * schedule.rhythm.size)
  }
}
