// Finds the cycle of a graph that has the shortest average gap. Nothing here is proved. Instead the
// answer comes with evidence, which fastest.stet checks.
import ./graph { Graph, Move }
import ./pattern { max_span }
import ./schedule { Rhythm }

// A state's lead is the furthest that any sequence of starts from there can get ahead of the
// rhythm's pace. There's such a limit only if no cycle is faster than the rhythm.
pub data Answer { rhythm: Rhythm, leads: List<Int> }

// So many batches in so many steps.
data Pace { batches: Int, steps: Int }

fn Pace.of(cycle: [Move]) -> Pace {
  Pace { batches: cycle.size, steps: cycle.sum(move => move.gap) }
}

// How much shorter a gap is than the average, times the batches, to keep it a whole number.
fn Pace.gain(self, gap: Int) -> Int { @steps - gap * @batches }

// Of the fastest rhythms, this gives one with the fewest batches, which is the easiest to follow.
pub fn search(graph: Graph) -> Answer {
  // Letting the plant clear after each batch is always a cycle.
  var cycle: List<Move> = [graph.moves[0].last() else panic("a state has no clearing gap")]
  var choices = List<Move?>.filled(graph.states.size, none)
  loop {
    match race(graph, Pace.of(cycle), edit choices) {
      :beaten(faster) => cycle = faster
      :unbeaten(leads) => {
        shortest = shortest_cycle(trimmed(moves_on_pace(graph, Pace.of(cycle), leads)), cycle)

        // Leads are scaled by the number of batches, so a shorter cycle needs its own.
        if shortest.size == cycle.size { return Answer { rhythm: rhythm_of(shortest), leads } }

        cycle = shortest
      }
    }
  }
}

// A cycle can be entered anywhere, so it's always written with its shortest gaps first.
pub fn rhythm_of(cycle: [Move]) -> Rhythm {
  gaps = cycle.map(move => move.gap)
  turns = List.filled_by(gaps.size, first => gaps[first..] + gaps[..first])
  Rhythm(turns.min() else panic("a cycle has no moves"))
}

type Outcome = beaten(cycle: List<Move>) | unbeaten(leads: List<Int>)

// This is Bellman and Ford's method. Each state's lead is raised until none can rise, or until the
// moves that raised them form a cycle that gains on the pace. Those moves are a good guess for the
// next race too.
fn race(graph: Graph, pace: Pace, edit choices: [Move?]) -> Outcome {
  gains = List.filled_by(max_span + 1, gap => pace.gain(gap))
  var leads = List.filled(graph.states.size, 0)
  loop {
    if follow(choices, pace, edit leads) is some(cycle) { return :beaten(cycle) }

    var has_risen = false
    for from, moves in reverse graph.moves {
      var furthest = leads[from]
      for move in moves {
        lead = gains[move.gap] + leads[move.to]
        if lead <= furthest { continue }
        furthest = lead
        choices[from] = move
        has_risen = true
      }

      leads[from] = furthest
    }

    if not has_risen { return :unbeaten(leads) }
  }
}

// Follows each state's chosen move, and passes the leads back along the whole walk, which saves a
// pass for each of its moves. Returns the fastest cycle that it meets, if that gains on the pace.
fn follow(choices: [Move?], pace: Pace, edit leads: [Int]) -> List<Move>? {
  var is_seen = List.filled(choices.size, false), walk = List<Move>()
  var fastest: List<Move>? = none, to_beat = pace
  for origin in 0..choices.size {
    var at = origin
    walk.clear()
    while not is_seen[at] and choices[at] is some(move) {
      is_seen[at] = true
      walk.push(move)
      at = move.to
    }

    for move in reverse walk {
      leads[move.from] = max(leads[move.from], pace.gain(move.gap) + leads[move.to])
    }

    first = walk.find_where(move => move.from == at) else continue
    if walk[first..].sum(move => to_beat.gain(move.gap)) > 0 {
      (fastest, to_beat) = (walk[first..], Pace.of(walk[first..]))
    }
  }

  fastest
}

// The moves that lose none of a state's lead. Their cycles are exactly those that keep the pace.
fn moves_on_pace(graph: Graph, pace: Pace, leads: [Int]) -> List<List<Move>> {
  graph.moves.map(
    moves => moves.filter(move => leads[move.from] == pace.gain(move.gap) + leads[move.to])
  )
}

// Drops the moves of each state that no cycle leads to, since a search from there would be in vain.
fn trimmed(take moves: List<List<Move>>) -> List<List<Move>> {
  var ways_in = List.filled(moves.size, 0)
  for own in moves {
    for move in own { ways_in[move.to] += 1 }
  }

  var unreached = List.filled_by(moves.size, state => state).filter(state => ways_in[state] == 0)
  while unreached.pop() is some(state) {
    for move in replace(edit moves[state], []) {
      ways_in[move.to] -= 1
      if ways_in[move.to] == 0 { unreached.push(move.to) }
    }
  }

  moves
}

// Of cycles that are equally short, the one that's nearest to the first state wins.
fn shortest_cycle(moves: [List<Move>], known: [Move]) -> List<Move> {
  var best: List<Move> = known, limit = known.size
  for origin in 0..moves.size {
    best = cycle_through(moves, origin, limit) else continue
    limit = best.size - 1
  }

  best
}

// A breadth-first search for a way back in at most `limit` moves. It leaves out the states before
// the origin, since the cycles through those have been tried.
fn cycle_through(moves: [List<Move>], origin: Size, limit: Int) -> List<Move>? {
  var reached_by = Map<Size, Move>(), frontier: List<Size> = [origin]
  for _ in 0..limit {
    if frontier.is_empty() { break }
    var next = List<Size>()
    for from in frontier {
      for move in moves[from] {
        if move.to == origin { return trace_back(reached_by, move) }
        if move.to < origin or reached_by.has(move.to) { continue }
        reached_by[move.to] = move
        next.push(move.to)
      }
    }

    frontier = next
  }

  none
}

fn trace_back(reached_by: Map<Size, Move>, last: Move) -> List<Move> {
  var path: List<Move> = [last]
  while reached_by.get(path[0].from) is some(move) { path.insert(0, move) }
  path
}
