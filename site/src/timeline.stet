// Successive batches, overlaid on the same equipment.
import widgets/tabs
import ./own_rhythm { OwnRhythm }
import ./plant
import ./rules/overlay { Booking, batches_before, bookings, starts }
import ./rules/schedule { average_gap }
import ./study { Method }
import ./words

live rhythm = study.schedule.rhythm

// There's always room for two rounds, so that the place where the rhythm repeats can be seen.
live length = max(40, 2 * @rhythm.sum() + 1)
live batch_starts = starts(@rhythm, batches_before(@rhythm, @length))
live booked = bookings(study.schedule, @batch_starts.size).filter(it => it.time < @length)

pub view Timeline() {
  <section class="panel" aria-labelledby="timeline-title">
    <header>
      <hgroup>
        <h2 id="timeline-title">"Batch over batch"</h2>
        <p id="shown-rhythm">
          if study.is_standing_in { "The best rhythm stands in until yours is safe. " }
          "Gaps of {words.gaps(@rhythm)}, repeating, which average {words.average(@rhythm)}. "
          "Each cell has its batch's number."
        </p>
      </hgroup>
      <tabs.Tabs
        id="method"
        aria-label="When batches start"
        items={Method.all}
        selected={study.method}
        on.select={study.pick_method(value)}
      >
        view label(method) { {method.label} }
      </tabs.Tabs>
    </header>
    <tabs.Panel id="method">
      if study.method == :own { <OwnRhythm/> }
      <Chart/>
    </tabs.Panel>
  </section>
}

fn share(steps: Int) -> F64 { 100.0 * F64(steps) / F64(@length) }

view Chart() {
  <div class="chart" class.standing-in={study.is_standing_in}>
    <div class="side">
      <span class="muted">"Starts"</span>
      for index, unit in plant.recipe.units key index { <span title={unit.name}>{unit.name}</span> }
      <span class="muted">"Step"</span>
    </div>
    <div
      class="scroller"
      tabindex="0"
      role="img"
      aria-label="Which batch has each unit, step by step"
    >
      <div class="lanes" style.min-width="{F64(@length) * 1.25}rem" style.--step="{share(1)}%">
        <Starts/>
        for unit in 0..plant.recipe.units.size {
          <div class="lane" id="lane-{unit}">
            for booking in @booked.filter(it => it.unit == unit) key booking.time {
              <Booked booking={booking}/>
            }
          </div>
        }
        <Axis/>
        for time in @rhythm.sum()..@length by @rhythm.sum() {
          <i class="repeat" style.--at="{time}"></i>
        }
      </div>
    </div>
    <div class="side busy">
      <span class="muted">"Busy"</span>
      for unit in 0..plant.recipe.units.size {
        <span>"{(100.0 * F64(study.pattern.load(unit)) / average_gap(@rhythm)).to_fixed(0)}%"</span>
      }
    </div>
  </div>
}

// A ruler of the gaps, each of which runs from one batch's start to the next one's.
view Starts() {
  <div class="starts">
    for batch, time in @batch_starts key batch {
      gap = @rhythm[batch % @rhythm.size]
      <span
        class="batch-{batch % 6}"
        style.--at="{time}"
        style.width="{share(min(gap, @length - time))}%"
      >
        "{gap}"
      </span>
    }
  </div>
}

view Booked(booking: Booking) {
  <b class="booked batch-{booking.batch % 6}" style.--at="{booking.time}">"{booking.batch + 1}"</b>
}

view Axis() {
  <div class="axis">
    for step in 1..=@length {
      if step == 1 or step % 5 == 0 { <span style.--at="{step - 1}">"{step}"</span> }
    }
  </div>
}
