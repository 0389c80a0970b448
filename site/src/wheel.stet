// Whole rounds of a rhythm, bent into a circle so that the end meets the beginning.
import ./colors { color_count, color_of }
import ./geometry { full_turn, on_circle, sector }
import ./rules/letters { Letter }
import ./rules/overlay { Booking, rounds_of_letters, starts, wrapped }
import ./rules/pattern { Pattern }
import ./rules/schedule { Schedule }
import ./study
import ./words

const outer_radius = 100.0
const hub_radius = 30.0
const dots_radius = outer_radius + 12.0

// A short round is repeated, or the wheel would be too coarse to show how the batches interlock.
const fewest_steps = 10

// A wheel with more cells than this is drawn with one shape for each ring and each color, which is
// far quicker than one for each cell.
const most_shapes = 800

data Ring { row: Size, letter: Letter }

// There's one for each unit, from the outside in.
fn rings_of(pattern: Pattern) -> List<Ring> {
  var rings = List<Ring>()
  for row, timed in pattern.rows {
    for letter in 0..timed.count { rings.push(Ring { row, letter }) }
  }

  rings
}

pub view Wheel(schedule: Schedule) {
  live cycle = rounds_of_letters(schedule)
  live rounds = @cycle * fewest_steps.ceil_div(@cycle * schedule.rhythm.sum())
  live period = @rounds * schedule.rhythm.sum()
  live batches = @rounds * schedule.rhythm.size
  live rings = rings_of(schedule.pattern)
  live width = (outer_radius - hub_radius) / F64(@rings.size)
  live booked = wrapped(schedule, @rounds)

  // The dots of a long round shrink, so that they don't overlap.
  live dot =
    min(8.0, dots_radius * full_turn * F64(schedule.rhythm.min() else 1) / F64(2 * @period))

  fn radius(ring: Ring) -> F64 {
    place = @rings.find(ring) else panic("a unit has no ring")
    outer_radius - (F64(place) + 0.5) * @width
  }

  fn cell(booking: Booking) -> Text {
    sector(radius(Ring { row: booking.row, letter: booking.letter }), booking.time, @period, 0.6)
  }

  fn name(ring: Ring) -> Text {
    named = study.row_name(ring.row)
    if schedule.pattern.rows[ring.row].count == 1 { return named }
    "{named} {words.letter(ring.letter)}"
  }

  <figure class="wheel">
    <svg viewBox="-124 -124 248 248" role="img" aria-label="The best rhythm, as a wheel">
      <g stroke-width={@width - 1.2}>
        if @rings.size * @period <= most_shapes {
          for at, ring in @rings key at {
            for time in 0..@period { <path d={sector(radius(ring), time, @period, 0.6)}/> }
          }
          for at, booking in @booked key at {
            <path class="taken batch-{color_of(booking.batch)}" d={cell(booking)}/>
          }
        } else {
          for at, ring in @rings key at { <circle class="ring" r={radius(ring)}/> }
          for color in 0..color_count {
            cells = @booked.filter(it => color_of(it.batch) == color).map(it => cell(it))
            <path class="taken batch-{color}" d={cells.join("")}/>
          }
        }
      </g>
      for batch, time in starts(schedule.rhythm, @batches) key batch {
        at = on_circle(dots_radius, (F64(time) + 0.5) / F64(@period))
        <g class="start batch-{color_of(batch)}">
          <circle cx={at.x} cy={at.y} r={@dot}/>
          if @dot > 5.5 { <text x={at.x} y={at.y}>"{batch + 1}"</text> }
        </g>
      }
      <text class="period" y="-5">"{@period}"</text>
      <text class="noun" y="12">"steps"</text>
    </svg>
    <figcaption>
      "{@rounds.with_noun("round", "rounds")}, with a ring for each unit and a dot where each batch starts. "
      <span id="rings">"From the outside in: {words.listed(@rings.map(ring => name(ring)))}."</span>
    </figcaption>
  </figure>
}
