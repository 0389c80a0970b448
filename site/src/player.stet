// The controls that play the overlay, and a line on where it has got to.
import icons { Icon }
import ./playback
import ./words

pub view Player() {
  <div class="row player">
    <button class="primary small" on.click={playback.play_or_hold()}>
      if playback.is_playing {
        <Icon name={icons.pause}/>"Hold"
      } else {
        <Icon name={icons.play}/>"Play"
      }
    </button>
    <button class="small" disabled={playback.now is none} on.click={playback.stop()}>"Stop"</button>
    <input
      type="range"
      aria-label="Step to show"
      min="1"
      max={playback.length}
      value={(playback.now else 0) + 1}
      on.input={playback.scrub_to(value - 1)}
    />
    <p id="now" class="muted">{commentary()}</p>
  </div>
}

fn commentary() -> Text {
  now = playback.now else return hint()
  batch = playback.latest_batch else return hint()
  started = playback.batch_starts[batch]
  if started == now and playback.current_state is some(state) {
    name = words.state_name(state)
    return "Step {now + 1}: batch {batch + 1} starts, which puts the plant in state {name}."
  }

  wait = started + playback.rhythm[batch % playback.rhythm.size] - now
  "Step {now + 1}: batch {batch + 2} starts in {words.steps(wait)}."
}

fn hint() -> Text {
  dashes = if playback.rhythm.size > 1 { " Dashes mark where the rhythm repeats." } else { "" }
  "Point at a cell to follow its batch, or press ↑ and ↓ in the chart.{dashes}"
}
