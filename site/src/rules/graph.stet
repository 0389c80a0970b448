// The graph of safe starting sequences. Its states say which gaps are blocked just after a start.
import ./blocking {
  Blocking, State, blocks, blocks_just_what_overfills, is_blocked, is_blocking_of, long_gaps_clear,
  state_at, would_overfill,
}
import ./pattern { Pattern }
import ./schedule { Gap, Rhythm }

// `from` and `to` are positions in a graph's states.
pub data Move { from: Size, gap: Gap, to: Size }

// The states are in order of how few starts it takes to reach them, so state 0 is the first state.
// Each has its moves, shortest first. The last is the clearing gap, which stands for all longer
// ones.
pub data Graph { states: List<State>, moves: List<List<Move>> }

// The move is by a gap that isn't blocked, and leads to the state that the gap leaves.
spec fn is_right(blocking: Blocking, states: [State], from: Int, move: Move) -> Bool {
  move.from == from
    and from < states.size
    and move.to < states.size
    and not is_blocked(states[from], move.gap)
    and states[move.to] == blocking.after(states[from], move.gap)
}

// A state's moves are all right, and each gap up to `longest` that it doesn't block has one.
spec fn are_moves_of(
  blocking: Blocking,
  states: [State],
  from: Int,
  moves: [Move],
  longest: Int,
) -> Bool {
  from < states.size
    and moves.all(move => is_right(blocking, states, from, move))
    and every gap in 1..=longest {
      is_blocked(states[from], gap) or any move in moves { move.gap == gap }
    }
}

spec fn has_right_moves(graph: Graph, blocking: Blocking) -> Bool {
  every from, moves in graph.moves {
    are_moves_of(blocking, graph.states, from, moves, blocking.clearing)
  }
}

pub spec fn is_graph_of(graph: Graph, blocking: Blocking) -> Bool {
  graph.states.first() == blocking.first()
    and graph.moves.size == graph.states.size
    and has_right_moves(graph, blocking)
}

pub fn Graph.new(blocking: Blocking) -> Graph {
  claim is_graph_of(result, blocking)

  first = blocking.first()
  var graph = Graph { states: [first], moves: [] }
  var positions = Map<State, Size>()
  positions[first] = 0

  while graph.moves.size < graph.states.size {
    invariant every known, at in positions { graph.states.get(at) == known }
    invariant has_right_moves(graph, blocking)

    from = graph.moves.size
    state = graph.states[from]
    var moves = List<Move>()
    for gap in 1..=blocking.clearing {
      invariant graph.states.first() == first
        and graph.states.get(from) == state
        and graph.moves.size == from
      invariant every known, at in positions { graph.states.get(at) == known }
      invariant has_right_moves(graph, blocking)
      invariant are_moves_of(blocking, graph.states, from, moves, gap - 1)

      if blocks(state, gap) { continue }
      next = blocking.after(state, gap)
      to = positions.get_or_insert(next, graph.states.size)
      if to == graph.states.size { graph.states.push(next) }
      moves.push(Move { from, gap, to })
    }

    graph.moves.push(moves)
  }

  graph
}

// The harm: someone follows the arrows from an empty plant, and is led into a clash. After any
// walk, the state blocks just the gaps at which one more batch would overfill a row.
pub proof fn walk_blocks_just_what_overfills(
  pattern: Pattern,
  blocking: Blocking,
  graph: Graph,
  walk: [Move],
  rhythm: Rhythm,
  gap: Int,
) {
  require is_blocking_of(blocking, pattern) and is_graph_of(graph, blocking)
  require is_walk(graph, walk) and begins_with(rhythm, walk) and gap >= 1
  claim end_of(walk) < graph.states.size
  claim is_blocked(graph.states[end_of(walk)], gap)
    == would_overfill(pattern, rhythm, walk.size, gap)

  walk_ends_in_its_state(blocking, graph, walk, rhythm)
  blocks_just_what_overfills(pattern, blocking, rhythm, walk.size, gap)
}

// What the page says of the gap that's marked "+". After any walk, it and every longer gap are
// safe, and leave the plant in the first state.
pub proof fn long_gaps_clear_the_plant(
  pattern: Pattern,
  blocking: Blocking,
  graph: Graph,
  walk: [Move],
  rhythm: Rhythm,
  gap: Gap,
) {
  require is_blocking_of(blocking, pattern) and is_graph_of(graph, blocking)
  require is_walk(graph, walk) and begins_with(rhythm, walk) and gap >= blocking.clearing
  claim not would_overfill(pattern, rhythm, walk.size, gap)
  claim end_of(walk) < graph.states.size
  claim blocking.after(graph.states[end_of(walk)], gap) == graph.states[0]

  walk_ends_in_its_state(blocking, graph, walk, rhythm)
  blocks_just_what_overfills(pattern, blocking, rhythm, walk.size, gap)
  long_gaps_clear(blocking, rhythm, walk.size, gap)
}

proof fn walk_ends_in_its_state(blocking: Blocking, graph: Graph, walk: [Move], rhythm: Rhythm) {
  require is_graph_of(graph, blocking) and is_walk(graph, walk) and begins_with(rhythm, walk)
  claim graph.states.get(end_of(walk)) == state_at(blocking, rhythm, walk.size)

  if walk.size > 0 {
    walk_ends_in_its_state(blocking, graph, walk[..walk.size - 1], rhythm)
  }
}

// The rhythm only serves to say when the walk's batches start. Every walk has one, in its own gaps.
spec fn begins_with(rhythm: Rhythm, walk: [Move]) -> Bool {
  every at, move in walk { move.gap == rhythm[at % rhythm.size] }
}

spec fn end_of(walk: [Move]) -> Int {
  if walk.last() is some(move) { move.to } else { 0 }
}

// Each move is one of those of the state that the moves before it led to.
spec fn is_walk(graph: Graph, walk: [Move]) -> Bool {
  move = walk.last() else return true
  before = walk[..walk.size - 1]
  is_walk(graph, before) and graph.moves.get(end_of(before)) is some(moves) and moves.has(move)
}

// The move that a gap makes from a state, or none if it's blocked there.
pub fn Graph.move(self, from: Size, gap: Gap) -> Move? {
  clearing = try @moves[from].last()
  if gap >= clearing.gap { clearing } else { @moves[from].first_where(move => move.gap == gap) }
}

// The way that a rhythm takes through the graph from an empty plant. It makes the moves of
// `lead_in` once, and then those of `cycle` for ever.
pub data Route { lead_in: List<Move>, cycle: List<Move> }

// Returns none if the rhythm comes to a gap that's blocked.
pub fn Graph.route(self, rhythm: Rhythm) -> Route? {
  var moves = List<Move>(), at: Size = 0
  loop {
    // The route has closed once a whole round of the rhythm ends in the state where it began.
    loop_start = moves.size - rhythm.size
    if loop_start >= 0 and moves[loop_start].from == at {
      return Route { lead_in: moves[..loop_start], cycle: moves[loop_start..] }
    }

    move = try @move(at, rhythm[moves.size % rhythm.size])
    moves.push(move)
    at = move.to
  }
}

// The move that follows this batch's start.
pub fn Route.move_after(self, batch: Size) -> Move {
  @lead_in.get(batch) else @cycle[(batch - @lead_in.size) % @cycle.size]
}
