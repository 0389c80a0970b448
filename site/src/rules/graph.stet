// The graph of safe starting sequences. Its states say which gaps are blocked just after a start.
import ./pattern { Pattern, collides, max_span }
import ./schedule { Gap, Rhythm }

// Bit g is set if starting the next batch g steps from now would clash with one in the plant.
pub type State = u16

pub spec fn is_blocked(state: State, gap: Int) -> Bool {
  1 <= gap < max_span and (state >> gap) & 1 == 1
}

pub fn blocks(state: State, gap: Gap) -> Bool {
  claim result == is_blocked(state, gap)

  gap < max_span and (state >> gap) & 1 == 1
}

// The state with just one batch in the plant, which blocks the forbidden gaps and no others.
pub fn first_state(pattern: Pattern) -> State {
  claim every gap in 1..max_span { is_blocked(result, gap) == collides(pattern, gap) }
  claim result >> max_span == 0

  var state: State = 0
  for gap in 1..max_span {
    if pattern.forbids(gap) { state |= 1 << gap }
  }

  state
}

// What was blocked comes `gap` steps nearer, and the new batch adds the forbidden gaps of its own.
pub fn after(first: State, state: State, gap: Gap) -> State {
  if gap < max_span { (state >> gap) | first } else { first }
}

pub fn blocked_gaps(state: State) -> List<Gap> {
  claim every gap: Gap { result.has(gap) == is_blocked(state, gap) }

  var found = List<Gap>()
  for gap in 1..max_span {
    if blocks(state, gap) { found.push(gap) }
  }

  found
}

// The list that the page shows. Each gap in it has cells to point to, and no other gap has any.
pub fn forbidden_gaps(pattern: Pattern) -> List<Gap> {
  claim every gap: Gap { result.has(gap) == collides(pattern, gap) }

  blocked_gaps(first_state(pattern))
}

// From this gap up, every gap is safe in every state, and leads back to the first.
pub fn clearing_gap(first: State) -> Gap { (blocked_gaps(first).last() else 0) + 1 }

// `from` and `to` are positions in a graph's states.
pub data Move { from: Size, gap: Gap, to: Size }

// The states are in order of how few starts it takes to reach them, so state 0 is the first state.
// Each has its moves, shortest first. The last is the clearing gap, which stands for all longer
// ones.
pub data Graph { states: List<State>, moves: List<List<Move>> }

pub fn Graph.new(first: State) -> Graph {
  var graph = Graph { states: [first], moves: [] }
  var positions = Map<State, Size>()
  positions[first] = 0
  longest = clearing_gap(first)

  while graph.moves.size < graph.states.size {
    from = graph.moves.size
    state = graph.states[from]
    var moves = List<Move>()
    for gap in 1..=longest {
      if blocks(state, gap) { continue }
      next = after(first, state, gap)
      to = positions.get_or_insert(next, graph.states.size)
      if to == graph.states.size { graph.states.push(next) }
      moves.push(Move { from, gap, to })
    }

    graph.moves.push(moves)
  }

  graph
}

// The move that a gap makes from a state, or none if it's blocked there.
pub fn Graph.move(self, from: Size, gap: Gap) -> Move? {
  clearing = try @moves[from].last()
  if gap >= clearing.gap { clearing } else { @moves[from].first_where(move => move.gap == gap) }
}

// The way that a rhythm takes through the graph from an empty plant. It makes the moves of
// `lead_in` once, and then those of `cycle` for ever.
pub data Route { lead_in: List<Move>, cycle: List<Move> }

// Returns none if the rhythm comes to a gap that's blocked.
pub fn Graph.route(self, rhythm: Rhythm) -> Route? {
  var moves = List<Move>(), at: Size = 0
  loop {
    // The route has closed once a whole round of the rhythm ends in the state where it began.
    loop_start = moves.size - rhythm.size
    if loop_start >= 0 and moves[loop_start].from == at {
      return Route { lead_in: moves[..loop_start], cycle: moves[loop_start..] }
    }

    move = try @move(at, rhythm[moves.size % rhythm.size])
    moves.push(move)
    at = move.to
  }
}

// The move that follows this batch's start.
pub fn Route.move_after(self, batch: Size) -> Move {
  @lead_in.get(batch) else @cycle[(batch - @lead_in.size) % @cycle.size]
}
