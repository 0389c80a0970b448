// The stretch of time that's overlaid, and a playhead that steps through it.
import ./rules/overlay { batches_before, bookings_before, starts }
import ./study

const step_time = 450ms

pub live rhythm = study.schedule.rhythm

// There's always room for two rounds, so that the place where the rhythm repeats can be seen.
pub live length = max(40, 2 * @rhythm.sum() + 1)
pub live batch_starts = starts(@rhythm, batches_before(@rhythm, @length))
pub live booked = bookings_before(study.schedule, @length)

pub var is_playing = false
var playhead: Int? = none

// It's none until someone plays or scrubs, and again once the end has been played.
pub live now: Int? = @playhead.map(time => min(time, @length - 1))
pub live latest_batch: Size? = @now.map(time => Size(batches_before(@rhythm, time + 1) - 1))
pub live current_state: Size? = @latest_batch.map(batch => study.route.move_after(batch).from)

pub fn play_or_hold() {
  @is_playing = not @is_playing
  @playhead = @now else 0
}

pub fn scrub_to(time: Int) {
  @is_playing = false
  @playhead = time
}

pub fn stop() {
  @is_playing = false
  @playhead = none
}

task play {
  run while @is_playing

  loop {
    await sleep(step_time)
    next = (@now else 0) + 1
    if next < @length { @playhead = next } else { stop() }
  }
}
