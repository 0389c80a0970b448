// The fastest safe rhythm. The search proposes one, and a proved check of its evidence decides.
import ./blocking {
  Blocking, State, blocks, is_blocked, is_blocking_of, is_never_blocked, same_blocking_is_as_safe,
  state_at,
}
import ./graph { Graph, is_graph_of }
import ./pattern { Pattern, max_span }
import ./schedule { Gap, Rhythm, Schedule, beats, is_safe, start, start_of_round }
import ./search { search }

// A pattern's graph, and its fastest rhythm. The page shows both, and a graph is slow to build.
pub data Solution { graph: Graph, clearing: Gap, best: Schedule }

pub fn solve(pattern: Pattern) -> Solution {
  claim result.best.pattern == pattern and is_fastest(pattern, result.best.rhythm)
  claim if Blocking(pattern) returns blocking {
    is_graph_of(result.graph, blocking) and result.clearing == blocking.clearing
  }

  blocking = Blocking(pattern)
  graph = Graph(blocking)
  best = checked_search(pattern, blocking, graph)
  Solution { graph, clearing: blocking.clearing, best }
}

fn checked_search(pattern: Pattern, blocking: Blocking, states: Graph) -> Schedule {
  proved require is_blocking_of(blocking, pattern)
  claim result.pattern == pattern
  claim every rival: Rhythm {
    if is_safe(pattern, rival) {
      result.rhythm.sum() * rival.size <= rival.sum() * result.rhythm.size
    }
  }

  answer = search(states)
  var leads = Leads()
  for at, state in states.states { leads[state] = answer.leads[at] }

  if not check_leads(blocking, answer.rhythm, leads) { panic("the search missed a faster rhythm") }
  prove every rival: Rhythm {
    if is_safe(pattern, rival) {
      answer.rhythm.sum() * rival.size <= rival.sum() * answer.rhythm.size
    }
  } by {
    none_is_faster(pattern, blocking, answer.rhythm, leads, rival)
  }

  Schedule(pattern, answer.rhythm) catch _ { panic("the search found a rhythm that clashes") }
}

// The rhythm is safe for this pattern, and no safe one beats it.
pub spec fn is_fastest(pattern: Pattern, rhythm: Rhythm) -> Bool {
  is_safe(pattern, rhythm) and every rival: Rhythm {
    if is_safe(pattern, rival) { not beats(rival, rhythm) }
  }
}

// Many patterns block the same gaps, and those only have to be searched once.
pub type Searches { known: Map<Blocking, Schedule> }
  claim every blocking, best in @known {
    is_blocking_of(blocking, best.pattern) and is_fastest(best.pattern, best.rhythm)
  }

pub fn Searches.new() -> Searches { Searches { known: Map() } }

pub fn Searches.best_rhythm(edit self, pattern: Pattern) -> Rhythm {
  claim is_fastest(pattern, result)

  blocking = Blocking(pattern)
  if @known.get(blocking) is some(best) {
    proof same_blocking_is_as_safe(blocking, pattern, best.pattern)
    return best.rhythm
  }

  best = checked_search(pattern, blocking, Graph(blocking))
  @known[blocking] = best
  best.rhythm
}

// For each state, the furthest that starts from there can get ahead of the best rhythm's pace.
type Leads = Map<State, Int>

// A start after this gap leads to a state whose lead, with what the gap gains, is within `lead`.
spec fn is_within(
  blocking: Blocking,
  best: Rhythm,
  leads: Leads,
  state: State,
  lead: Int,
  gap: Gap,
) -> Bool {
  leads.get(blocking.after(state, gap)) is some(next)
    and next + best.sum() - gap * best.size <= lead
}

spec fn are_limits(blocking: Blocking, best: Rhythm, leads: Leads) -> Bool {
  leads.has(blocking.first()) and every state, lead in leads {
    lead >= 0 and every gap in 1..=max_span {
      is_blocked(state, gap) or is_within(blocking, best, leads, state, lead, gap)
    }
  }
}

// This works out each move afresh, so it doesn't rely on the graph being complete.
fn check_leads(blocking: Blocking, best: Rhythm, leads: Leads) -> Bool {
  claim if result { are_limits(blocking, best, leads) }

  period = best.sum()
  for state, lead in leads {
    if lead < 0 { return false }
    for gap in 1..=max_span {
      if blocks(state, gap) { continue }
      next = leads.get(blocking.after(state, gap)) else return false
      if next + period - gap * best.size > lead { return false }
    }
  }

  leads.has(blocking.first())
}

// However long a safe rhythm runs, it's never further ahead than the first state's lead.
proof fn stays_behind(
  pattern: Pattern,
  blocking: Blocking,
  best: Rhythm,
  leads: Leads,
  rival: Rhythm,
  batch: Int,
) {
  require is_blocking_of(blocking, pattern) and is_safe(pattern, rival) and batch >= 0
  require are_limits(blocking, best, leads)
  claim leads.get(state_at(blocking, rival, batch)) is some(lead)
    and lead + batch * best.sum() - start(rival, batch) * best.size
      <= (leads.get(blocking.first()) else 0)

  if batch > 0 {
    stays_behind(pattern, blocking, best, leads, rival, batch - 1)
    is_never_blocked(pattern, blocking, rival, batch - 1)
    state = state_at(blocking, rival, batch - 1)
    gap = rival[(batch - 1) % rival.size]
    prove is_within(blocking, best, leads, state, leads.get(state) else 0, min(gap, max_span))
  }
}

// A rhythm that was any faster would gain in every round, and so pass any lead in the end.
proof fn none_is_faster(
  pattern: Pattern,
  blocking: Blocking,
  best: Rhythm,
  leads: Leads,
  rival: Rhythm,
) {
  require is_blocking_of(blocking, pattern) and are_limits(blocking, best, leads)
  claim if is_safe(pattern, rival) { best.sum() * rival.size <= rival.sum() * best.size }

  if is_safe(pattern, rival) {
    rounds = (leads.get(blocking.first()) else 0) + 1
    stays_behind(pattern, blocking, best, leads, rival, rounds * rival.size)
    start_of_round(rival, rounds, 0)

    // All those rounds gain less than one each, and a gain is a whole number.
    prove rounds * (best.sum() * rival.size - rival.sum() * best.size) < rounds
  }
}
