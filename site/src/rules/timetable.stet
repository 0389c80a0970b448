// When a batch does each of its steps once it pauses, and which pauses its waits permit.
import ./recipe { Step, Wait, max_steps }

// The step of time in which a batch does this step of its recipe. Each earlier pause puts it off.
pub spec fn time_of(pauses: [Step], step: Int) -> Int { step + pauses.count(after => after < step) }

pub proof fn steps_keep_their_order(pauses: [Step], early: Int, late: Int) {
  about time_of(pauses, early), time_of(pauses, late)
  claim if early < late { time_of(pauses, early) < time_of(pauses, late) }
}

// How long the material stands between the end of this step and the beginning of the next.
pub spec fn standing_time(pauses: [Step], step: Int) -> Int {
  time_of(pauses, step + 1) - (time_of(pauses, step) + 1)
}

// What the claims mean by permitted. It goes by the batch's timetable, and has nothing in common
// with the check that runs, so that one slip can't change both.
pub spec fn keeps_limits(pauses: [Step], waits: [Wait]) -> Bool {
  every step in 0..max_steps { standing_time(pauses, step) <= (waits.get(step) else 0) }
}

pub fn pause_after(pauses: [Step], step: Step) -> Int {
  claim result == standing_time(pauses, step)

  pauses.count(other => other == step)
}

// The batch pauses only where the material can wait, and for no longer than it can.
pub fn are_permitted(pauses: [Step], waits: [Wait]) -> Bool {
  claim result == keeps_limits(pauses, waits)

  pauses.all(step => step < waits.size and pause_after(pauses, step) <= waits[step])
}
