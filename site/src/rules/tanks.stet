// How many spare tanks a rhythm needs. A tank holds one batch, and each place has its own.
import ./demand { is_in_order }
import ./recipe { Pauses, Recipe, Step, has_tank }
import ./schedule { Rhythm, same_as_first_round, start }
import ./timetable { pause_after, time_of }

pub data Tanks { after: Step, count: Int }

// Whether this batch has done this step by then, and hasn't begun the next.
spec fn is_waiting(pauses: Pauses, rhythm: Rhythm, after: Int, batch: Int, time: Int) -> Bool {
  time_of(pauses, after) < time - start(rhythm, batch) < time_of(pauses, after + 1)
}

// However long the rhythm runs, no more batches than this wait there in one step.
spec fn are_enough(pauses: Pauses, rhythm: Rhythm, tanks: Tanks) -> Bool {
  every batches: List<Size> {
    every time: Int {
      if is_in_order(batches)
          and every batch in batches { is_waiting(pauses, rhythm, tanks.after, batch, time) } {
        batches.size <= tanks.count
      }
    }
  }
}

// So many batches do wait there together, in the last step of the first one's pause.
spec fn are_all_used(pauses: Pauses, rhythm: Rhythm, tanks: Tanks) -> Bool {
  any first in 0..rhythm.size {
    time = start(rhythm, first) + time_of(pauses, tanks.after + 1) - 1
    every batch in first..first + tanks.count {
      is_waiting(pauses, rhythm, tanks.after, batch, time)
    }
  }
}

// The places at which these pauses count on tanks, in order.
pub fn tanks_needed(recipe: Recipe, pauses: Pauses, rhythm: Rhythm) -> List<Tanks> {
  claim every step: Step {
    (any tanks in result { tanks.after == step }) == (pauses.has(step) and has_tank(recipe, step))
  }

  claim every tanks in result {
    are_enough(pauses, rhythm, tanks) and are_all_used(pauses, rhythm, tanks)
  }

  recipe.tank_places(pauses).map(after => tanks_at(pauses, rhythm, after))
}

// Batches reach a pause as far apart as they started, and every round is like the first.
fn tanks_at(pauses: Pauses, rhythm: Rhythm, after: Step) -> Tanks {
  claim result.after == after
  claim are_enough(pauses, rhythm, result) and are_all_used(pauses, rhythm, result)

  wait = pause_after(pauses, after)
  var count = 0
  for first in 0..rhythm.size {
    invariant count >= 0 and are_all_used(pauses, rhythm, Tanks { after, count })
    invariant every done in 0..first { start(rhythm, done + count) - start(rhythm, done) >= wait }

    count = max(count, starts_within(rhythm, first, wait))
  }

  prove every batches: List<Size> {
    if is_in_order(batches) and batches.size > count {
      start(rhythm, batches[count]) - start(rhythm, batches[0]) >= wait
    }
  } by {
    spread_out(batches, count)
    same_as_first_round(rhythm, batches[0], count)
    same_as_first_round(rhythm, batches[0] + count, batches[count] - batches[0] - count)
  }

  Tanks { after, count }
}

// How many batches start in so many steps, beginning with this one.
fn starts_within(rhythm: Rhythm, first: Size, steps: Int) -> Size {
  claim every batch in first..first + result {
    0 <= start(rhythm, batch) - start(rhythm, first) < steps
  }

  claim every more: Int {
    if more >= result { start(rhythm, first + more) - start(rhythm, first) >= steps }
  }

  var count = 0, elapsed = 0
  while elapsed < steps {
    invariant 0 <= count <= elapsed
      and elapsed == start(rhythm, first + count) - start(rhythm, first)

    elapsed += rhythm[(first + count) % rhythm.size]
    count += 1
  }

  count
}

proof fn spread_out(batches: [Size], at: Int) {
  require is_in_order(batches) and 0 <= at < batches.size
  claim batches[at] >= batches[0] + at

  if at > 0 { spread_out(batches, at - 1) }
}
