// Successive batches, overlaid on the same equipment.
import page
import widgets/tabs
import ./colors { color_of }
import ./own_rhythm { OwnRhythm }
import ./playback
import ./player { Player }
import ./rules/overlay { Booking }
import ./rules/recipe { Row }
import ./rules/schedule { Rhythm, average_gap }
import ./study { Method }
import ./words

// The batch that's pointed at or picked by the keys, which stands out from the others.
var followed: Size? = none

fn follow_next(step: Int) {
  last = playback.booked.last() else return
  @followed = ((@followed else -1) + step).clamp(0, last.batch)
}

// A cell that's removed never hears that the pointer has left it.
task stop_following {
  restart on playback.booked

  @followed = none
}

pub view Timeline() {
  <section class="panel" aria-labelledby="timeline-title">
    <header>
      <hgroup>
        <h2 id="timeline-title">"Batch over batch"</h2>
        <p id="shown-rhythm">
          if study.is_standing_in { "The best rhythm stands in until yours is safe. " }
          {words.with_tanks(describe(playback.rhythm), study.tanks_for(playback.rhythm))}
          " Each cell has its batch's number."
        </p>
      </hgroup>
      <tabs.Tabs
        id="method"
        aria-label="When batches start"
        items={Method.all}
        selected={study.method}
        on.select={study.pick_method(value)}
      >
        view label(method) { {method.label} }
      </tabs.Tabs>
    </header>
    <tabs.Panel id="method">
      if study.method == :own { <OwnRhythm/> }
      <Chart/>
      <Player/>
    </tabs.Panel>
  </section>
}

fn describe(rhythm: Rhythm) -> Text {
  if rhythm.size == 1 { return "Every gap is {words.steps(rhythm[0])}." }
  "Gaps of {words.gaps(rhythm)}, repeating, which average {words.average(rhythm)}."
}

fn share(steps: Int) -> F64 { 100.0 * F64(steps) / F64(playback.length) }

// Two rounds can have thousands of cells, so only those of this many steps are drawn, from a little
// before the part that's in view. The widest page shows about 60.
const drawn_steps = 100
const margin_steps = 12

view Chart() {
  var scrolled_to = 0

  live first_drawn = max(min(@scrolled_to - margin_steps, playback.length - drawn_steps), 0)
  live drawn = playback.booked.filter(it => @first_drawn <= it.time < @first_drawn + drawn_steps)

  fn note_scroll() {
    (some(frame), some(lanes)) = (page.rect("#overlay"), page.rect("#overlay .lanes")) else return
    step = (frame.x - lanes.x) / lanes.width * F64(playback.length)
    @scrolled_to = step.to_int_clamped(0, playback.length)
  }

  // A chart that's too wide to fit scrolls to keep the playhead in the middle.
  task follow_playhead {
    restart on playback.now

    now = playback.now else return
    (some(frame), some(lanes)) = (page.rect("#overlay"), page.rect("#overlay .lanes")) else return
    left = lanes.width * share(now) / 100.0 - frame.width / 2.0
    Window.scroll("overlay", left.to_int_clamped(0, Int.max_value()), 0)
  }

  <div class="chart" class.standing-in={study.is_standing_in}>
    <div class="side">
      <span class="muted">"Starts"</span>
      for index, row in study.recipe.rows key index { <RowName row={row}/> }
      <span class="muted">"Step"</span>
    </div>
    <div
      id="overlay"
      class="scroller"
      tabindex="0"
      role="img"
      aria-label="Which batch has each unit, step by step"
      on.keydown.down.prevent={follow_next(1)}
      on.keydown.up.prevent={follow_next(-1)}
      on.blur={@followed = none}
      on.scroll={note_scroll()}
    >
      <div
        class="lanes"
        style.min-width="{F64(playback.length) * 1.25}rem"
        style.--step="{share(1)}%"
      >
        <Starts/>
        for row, timed in study.pattern.rows key row {
          <div id="lane-{row}" class="group" style.--count="{timed.count}">
            for letter in 0..timed.count {
              <Lane booked={@drawn.filter(it => it.row == row and it.letter == letter)}/>
            }
          </div>
        }
        <Axis/>
        if playback.now is some(now) { <i class="playhead" style.--at="{now}"></i> }
        <Repeats/>
      </div>
    </div>
    <div class="side busy">
      <span class="muted">"Busy"</span>
      for row, timed in study.pattern.rows key row {
        <span style.--count="{timed.count}">
          "{(100.0 * timed.load_per_unit() / average_gap(playback.rhythm)).to_fixed(0)}%"
        </span>
      }
    </div>
  </div>
}

view RowName(row: Row) {
  <div class="row-name" style.--count="{row.count}">
    <span title={row.name}>{row.name}</span>
    if row.count > 1 {
      <div class="letters">
        for letter in 0..row.count { <span>{words.letter(letter)}</span> }
      </div>
    }
  </div>
}

view Lane(booked: [Booking]) {
  <div class="lane">
    for booking in booked key booking.time { <Booked booking={booking}/> }
  </div>
}

// A ruler of the gaps, each of which runs from one batch's start to the next one's.
view Starts() {
  <div class="starts">
    for batch, time in playback.batch_starts key batch {
      gap = playback.rhythm[batch % playback.rhythm.size]
      <span
        class="batch-{color_of(batch)}"
        style.--at="{time}"
        style.width="{share(min(gap, playback.length - time))}%"
      >
        "{gap}"
      </span>
    }
  </div>
}

view Booked(booking: Booking) {
  live is_to_come = playback.now is some(now) and booking.time > now

  <b
    class="booked batch-{color_of(booking.batch)}"
    class.faded={@is_to_come or (@followed is some(batch) and batch != booking.batch)}
    style.--at="{booking.time}"
    on.pointerenter={@followed = booking.batch}
    on.pointerleave={@followed = none}
  >
    "{booking.batch + 1}"
  </b>
}

// A single gap repeats at every start, which the ruler already marks.
view Repeats() {
  live period = playback.rhythm.sum()

  if playback.rhythm.size > 1 {
    for time in @period..playback.length by @period { <i class="repeat" style.--at="{time}"></i> }
  }
}

view Axis() {
  <div class="axis">
    for step in 1..=playback.length {
      if step == 1 or step % 5 == 0 { <span style.--at="{step - 1}">"{step}"</span> }
    }
  </div>
}
