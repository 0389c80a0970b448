// The rhythms that a plant might fall into without searching, to compare the fastest with.
import ./graph { Graph, Move }
import ./pattern { Pattern, max_span }
import ./schedule { Rhythm }
import ./search { rhythm_of }

// What starting each batch at the first safe step settles into.
pub fn soonest(graph: Graph) -> Rhythm {
  var walk = List<Move>(), at: Size = 0
  loop {
    if walk.find_where(move => move.from == at) is some(first) { return rhythm_of(walk[first..]) }
    walk.push(graph.moves[at][0])
    at = graph.moves[at][0].to
  }
}

// The shortest gap that's safe when it's the only one used.
pub fn steady(graph: Graph) -> Rhythm {
  for gap in 1..max_span {
    if graph.route([gap]) is not none { return [gap] }
  }

  [max_span]
}

// Each batch leaves the plant before the next comes in.
pub fn one_at_a_time(pattern: Pattern) -> Rhythm { [max(pattern.span(), 1)] }
