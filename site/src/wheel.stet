// Whole rounds of a rhythm, bent into a circle so that the end meets the beginning.
import ./geometry { on_circle, sector }
import ./rules/overlay { starts, wrapped }
import ./rules/schedule { Schedule }

const outer_radius = 100.0
const hub_radius = 30.0

// A short round is repeated, or the wheel would be too coarse to show how the batches interlock.
const fewest_steps = 10

pub view Wheel(schedule: Schedule) {
  live rounds = fewest_steps.ceil_div(schedule.rhythm.sum())
  live period = @rounds * schedule.rhythm.sum()
  live batches = @rounds * schedule.rhythm.size
  live units = schedule.pattern.rows.size
  live ring = (outer_radius - hub_radius) / F64(@units)
  live booked = wrapped(schedule, @rounds)

  // The first unit is the outermost ring.
  fn cell(unit: Int, time: Int) -> Text {
    sector(outer_radius - (F64(unit) + 0.5) * @ring, time, @period, 0.6)
  }

  <figure class="wheel">
    <svg viewBox="-124 -124 248 248" role="img" aria-label="The best rhythm, as a wheel">
      <g stroke-width={@ring - 1.2}>
        for unit in 0..@units {
          for time in 0..@period { <path d={cell(unit, time)}/> }
        }
        for at, booking in @booked key at {
          <path class="taken batch-{booking.batch % 6}" d={cell(booking.unit, booking.time)}/>
        }
      </g>
      for batch, time in starts(schedule.rhythm, @batches) key batch {
        at = on_circle(outer_radius + 12.0, (F64(time) + 0.5) / F64(@period))
        <g class="start batch-{batch % 6}">
          <circle cx={at.x} cy={at.y} r="8"/>
          <text x={at.x} y={at.y}>"{batch + 1}"</text>
        </g>
      }
      <text class="period" y="-5">"{@period}"</text>
      <text class="noun" y="12">"steps"</text>
    </svg>
    <figcaption>
      "{@rounds.with_noun("round", "rounds")}, with a ring for each unit and a dot where each batch starts."
    </figcaption>
  </figure>
}
