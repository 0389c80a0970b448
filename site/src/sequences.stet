// The graph of safe starting sequences, with the shown rhythm's way through it.
import extra/zoomable { Zoomable }
import ./diagram { Arrow, Diagram, Node }
import ./geometry { sector }
import ./playback
import ./rules/blocking { State, blocked_gaps, blocks }
import ./study
import ./words

// The state is kept, and not its position, which would mean another once the paint has changed.
var picked_state: State? = none
live picked: Size? = study.graph.states.find_where(state => state == @picked_state)

// A route can have over a hundred states, which would be too small to read and slow to draw.
const most_on_route = 48

live route_moves = study.route.lead_in + study.route.cycle
live on_route = @route_moves[..min(@route_moves.size, most_on_route)].map(move => move.to)
live is_route_cut = @route_moves.any(move => not @diagram.nodes.any(node => node.state == move.to))

live diagram = Diagram(
  study.graph,
  study.clearing,
  @on_route + if @picked is some(state) { [state] } else { [] },
)

fn pick(state: Size) { @picked_state = study.graph.states[state] }

pub view Sequences() {
  live total = study.graph.states.size

  <section class="panel sequences" aria-labelledby="graph-title">
    <hgroup>
      <h2 id="graph-title">"Every safe sequence"</h2>
      <p>
        "A circle is the plant just after a start, with its blocked gaps in red. "
        "An arrow is a safe gap to the next start. "
        "The rhythm that's overlaid above is the bold loop, and any dashes are its way in from an empty plant."
      </p>
    </hgroup>
    <Zoomable label="Graph of safe starting sequences" most={4.0}>
      <svg viewBox="-340 -262 680 524">
        for arrow in @diagram.arrows.sorted_by(arrow => Int(emphasis(arrow)))
            key (arrow.from, arrow.to) {
          <ArrowLine arrow={arrow}/>
        }
        for arrow in @diagram.arrows key (arrow.from, arrow.to) { <ArrowLabel arrow={arrow}/> }
        for node in @diagram.nodes { <Dial node={node} radius={@diagram.node_radius}/> }
      </svg>
    </Zoomable>
    <NextMoves state={@picked else 0}/>
    <p id="state-count" class="muted">
      if @diagram.nodes.size < @total {
        "{@diagram.nodes.size} of {@total.with_commas()} states are drawn, and all were searched. "
      } else {
        "{@total.with_noun("state", "states")} in all. "
      }
      if @is_route_cut { "The rhythm's loop is too long to draw whole. " }
      "From any state, a gap of {study.clearing} or more leads back to A."
      if not @diagram.is_small() { " Pick a state to see its arrow there." }
    </p>
  </section>
}

type Emphasis = omitted | plain | picked | lead_in | cycle

// The clearing gap leads from every state back to the first, and drawing all of those would bury
// the rest. The note under the graph stands for them, but not for any shorter gap.
fn emphasis(arrow: Arrow) -> Emphasis {
  if arrow.moves.any(move => study.route.cycle.has(move)) { return :cycle }
  if arrow.moves.any(move => study.route.lead_in.has(move)) { return :lead_in }
  if arrow.from == @picked { return :picked }
  has_other_ways = study.graph.moves[arrow.from].any(move => move.to != 0)
  only_clears = arrow.moves.all(move => move.gap == study.clearing)
  if only_clears and has_other_ways and not @diagram.is_small() { :omitted } else { :plain }
}

view ArrowLine(arrow: Arrow) {
  if emphasis(arrow) != :omitted {
    <g class="arrow {emphasis(arrow).name}">
      <path class="line" d={arrow.line}/>
      <path class="head" d={arrow.head}/>
    </g>
  }
}

view ArrowLabel(arrow: Arrow) {
  live half_width = arrow.label_width() / 2.0

  if emphasis(arrow) != :omitted {
    <g
      class="label {emphasis(arrow).name}"
      role="img"
      aria-label="{words.state_name(arrow.from)} to {words.state_name(arrow.to)} after {arrow.label}"
    >
      <rect
        x={arrow.label_at.x - @half_width}
        y={arrow.label_at.y - 10.0}
        width={2.0 * @half_width}
        height="20"
        rx="10"
      />
      <text x={arrow.label_at.x} y={arrow.label_at.y}>
        for at, move in arrow.moves key move.gap {
          <tspan class.unused={not study.route.cycle.has(move)}>
            "{if at > 0 { "," } else { "" }}{words.gap_label(move.gap, study.clearing)}"
          </tspan>
        }
      </text>
    </g>
  }
}

// The rim has a part for each gap, clockwise from the top.
view Dial(node: Node, radius: F64) {
  live name = words.state_name(node.state)

  <g
    class="dial"
    class.on-cycle={study.route.cycle.any(move => move.to == node.state)}
    class.current={node.state == playback.current_state}
    transform="translate({node.center.x} {node.center.y}) scale({radius / 25.0})"
    role="button"
    tabindex="0"
    aria-label="State {@name}"
    aria-pressed={node.state == @picked}
    on.click={pick(node.state)}
    on.keydown.enter={pick(node.state)}
    on.keydown.space.prevent={pick(node.state)}
  >
    <circle class="halo" r="28"/>
    <circle class="face" r="17.5"/>
    for gap in 1..study.clearing {
      <path
        class.blocked={blocks(study.graph.states[node.state], gap)}
        d={sector(22.0, gap - 1, study.clearing - 1, 1.2)}
      />
    }
    <text class.long={@name.size > 2}>{@name}</text>
  </g>
}

// Following these reaches every state, including those that aren't drawn.
view NextMoves(state: Size) {
  live blocked = blocked_gaps(study.graph.states[state]).map(gap => "{gap}")

  <div class="row next-moves" tabindex="-1">
    <p id="state-blocks">
      <strong>"State {words.state_name(state)}"</strong>
      " blocks {if @blocked.is_empty() { "no gap" } else { words.listed(@blocked) }}. Next start:"
    </p>
    for move in study.graph.moves[state] key move.gap {
      <button class="small" on.click={pick(move.to)}>
        "{words.gap_label(move.gap, study.clearing)} → {words.state_name(move.to)}"
      </button>
    }
  </div>
}
