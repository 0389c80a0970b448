// The graph of safe starting sequences. Its states say which gaps are blocked just after a start.
import ./pattern { Pattern, collides, max_span }
import ./schedule { Gap, Rhythm }

// Bit g is set if starting the next batch g steps from now would clash with one in the plant.
pub type State = u16

pub spec fn is_blocked(state: State, gap: Int) -> Bool {
  1 <= gap < max_span and (state >> gap) & 1 == 1
}

pub fn blocks(state: State, gap: Gap) -> Bool {
  claim result == is_blocked(state, gap)

  gap < max_span and (state >> gap) & 1 == 1
}

// The state with just one batch in the plant, which blocks the forbidden gaps and no others.
pub fn first_state(pattern: Pattern) -> State {
  claim every gap in 1..max_span { is_blocked(result, gap) == collides(pattern, gap) }
  claim result >> max_span == 0

  var state: State = 0
  for gap in 1..max_span {
    if pattern.forbids(gap) { state |= 1 << gap }
  }

  state
}

// What was blocked comes `gap` steps nearer, and the new batch adds the forbidden gaps of its own.
pub fn after(first: State, state: State, gap: Gap) -> State {
  claim if (first | state) >> max_span == 0 {
    result >> max_span == 0 and every next in 1..max_span {
      is_blocked(result, next) == (is_blocked(first, next) or is_blocked(state, gap + next))
    }
  }

  if gap < max_span { (state >> gap) | first } else { first }
}

pub fn blocked_gaps(state: State) -> List<Gap> {
  claim every gap: Gap { result.has(gap) == is_blocked(state, gap) }

  var found = List<Gap>()
  for gap in 1..max_span {
    if blocks(state, gap) { found.push(gap) }
  }

  found
}

// The list that the page shows. Each gap in it has cells to point to, and no other gap has any.
pub fn forbidden_gaps(pattern: Pattern) -> List<Gap> {
  claim every gap: Gap { result.has(gap) == collides(pattern, gap) }

  blocked_gaps(first_state(pattern))
}

// From this gap up, every gap is safe in every state, and leads back to the first.
pub fn clearing_gap(first: State) -> Gap {
  claim every gap in result..max_span { not is_blocked(first, gap) }
  claim result == 1 or is_blocked(first, result - 1)

  (blocked_gaps(first).last() else 0) + 1
}

// `from` and `to` are positions in a graph's states.
pub data Move { from: Size, gap: Gap, to: Size }

// The states are in order of how few starts it takes to reach them, so state 0 is the first state.
// Each has its moves, shortest first. The last is the clearing gap, which stands for all longer
// ones.
pub data Graph { states: List<State>, moves: List<List<Move>> }

// The move is by a gap that isn't blocked, and leads to the state that the gap leaves.
spec fn is_right(states: [State], from: Int, move: Move) -> Bool {
  move.from == from
    and from < states.size
    and move.to < states.size
    and not is_blocked(states[from], move.gap)
    and states[move.to] == after(states[0], states[from], move.gap)
}

// A state's moves are all right, and each gap up to `longest` that it doesn't block has one.
spec fn are_moves_of(states: [State], from: Int, moves: [Move], longest: Int) -> Bool {
  from < states.size
    and moves.all(move => is_right(states, from, move))
    and every gap in 1..=longest {
      is_blocked(states[from], gap) or any move in moves { move.gap == gap }
    }
}

spec fn has_right_moves(graph: Graph, longest: Int) -> Bool {
  every from, moves in graph.moves { are_moves_of(graph.states, from, moves, longest) }
}

pub spec fn is_graph_of(graph: Graph, first: State) -> Bool {
  graph.states.first() == first
    and graph.moves.size == graph.states.size
    and has_right_moves(graph, clearing_gap(first))
}

pub fn Graph.new(first: State) -> Graph {
  claim is_graph_of(result, first)

  var graph = Graph { states: [first], moves: [] }
  var positions = Map<State, Size>()
  positions[first] = 0
  longest = clearing_gap(first)

  while graph.moves.size < graph.states.size {
    invariant graph.states.first() == first and graph.moves.size <= graph.states.size
    invariant every known, at in positions { graph.states.get(at) == known }
    invariant has_right_moves(graph, longest)

    from = graph.moves.size
    state = graph.states[from]
    var moves = List<Move>()
    for gap in 1..=longest {
      invariant graph.states.first() == first
        and graph.states.get(from) == state
        and graph.moves.size == from
      invariant every known, at in positions { graph.states.get(at) == known }
      invariant has_right_moves(graph, longest)
      invariant are_moves_of(graph.states, from, moves, gap - 1)

      if blocks(state, gap) { continue }
      next = after(first, state, gap)
      to = positions.get_or_insert(next, graph.states.size)
      if to == graph.states.size { graph.states.push(next) }
      moves.push(Move { from, gap, to })
    }

    graph.moves.push(moves)
  }

  graph
}

// The harm: someone follows the arrows from an empty plant, and is led into a clash. After any
// walk, the state blocks just the gaps at which one more batch would collide with one before it.
pub proof fn blocks_just_what_collides(pattern: Pattern, graph: Graph, walk: [Move], gap: Int) {
  require is_graph_of(graph, first_state(pattern)) and is_walk(graph, walk) and gap >= 1
  claim end_of(walk) < graph.states.size and graph.states[end_of(walk)] >> max_span == 0
  claim is_blocked(graph.states[end_of(walk)], gap) == would_collide(pattern, walk, gap)

  if walk.last() is some(move) {
    blocks_just_what_collides(pattern, graph, walk[..walk.size - 1], move.gap + gap)
  }
}

// What the page says of the gap that's marked "+". After any walk, it and every longer gap are
// safe, and leave the plant in the first state.
pub proof fn long_gaps_clear_the_plant(pattern: Pattern, graph: Graph, walk: [Move], gap: Gap) {
  spec first = first_state(pattern)

  require is_graph_of(graph, first) and is_walk(graph, walk) and gap >= clearing_gap(first)

  claim not would_collide(pattern, walk, gap)
  claim end_of(walk) < graph.states.size and graph.states[end_of(walk)] >> clearing_gap(first) == 0
  claim after(first, graph.states[end_of(walk)], gap) == first

  if walk.size > 0 {
    long_gaps_clear_the_plant(pattern, graph, walk[..walk.size - 1], gap)
  }

  blocks_just_what_collides(pattern, graph, walk, gap)
}

spec fn end_of(walk: [Move]) -> Int {
  if walk.last() is some(move) { move.to } else { 0 }
}

// Each move is one of those of the state that the moves before it led to.
spec fn is_walk(graph: Graph, walk: [Move]) -> Bool {
  move = walk.last() else return true
  before = walk[..walk.size - 1]
  is_walk(graph, before) and graph.moves.get(end_of(before)) is some(moves) and moves.has(move)
}

// Whether a batch that starts this long after the walk's last would collide with any of its
// batches.
spec fn would_collide(pattern: Pattern, walk: [Move], gap: Int) -> Bool {
  if collides(pattern, gap) { return true }
  move = walk.last() else return false
  would_collide(pattern, walk[..walk.size - 1], move.gap + gap)
}

// The move that a gap makes from a state, or none if it's blocked there.
pub fn Graph.move(self, from: Size, gap: Gap) -> Move? {
  clearing = try @moves[from].last()
  if gap >= clearing.gap { clearing } else { @moves[from].first_where(move => move.gap == gap) }
}

// The way that a rhythm takes through the graph from an empty plant. It makes the moves of
// `lead_in` once, and then those of `cycle` for ever.
pub data Route { lead_in: List<Move>, cycle: List<Move> }

// Returns none if the rhythm comes to a gap that's blocked.
pub fn Graph.route(self, rhythm: Rhythm) -> Route? {
  var moves = List<Move>(), at: Size = 0
  loop {
    // The route has closed once a whole round of the rhythm ends in the state where it began.
    loop_start = moves.size - rhythm.size
    if loop_start >= 0 and moves[loop_start].from == at {
      return Route { lead_in: moves[..loop_start], cycle: moves[loop_start..] }
    }

    move = try @move(at, rhythm[moves.size % rhythm.size])
    moves.push(move)
    at = move.to
  }
}

// The move that follows this batch's start.
pub fn Route.move_after(self, batch: Size) -> Move {
  @lead_in.get(batch) else @cycle[(batch - @lead_in.size) % @cycle.size]
}
