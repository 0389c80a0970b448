// The fastest safe rhythm. The search proposes one, and a proved check of its evidence decides.
import ./graph { Graph, State, after, blocks, first_state, is_blocked }
import ./pattern { Pattern, collides, max_span }
import ./schedule {
  Gap, Rhythm, Schedule, beats, is_safe, never_collides, same_gaps_are_as_safe, start,
  start_of_round,
}
import ./search { search }

pub fn fastest(pattern: Pattern) -> Schedule {
  claim result.pattern == pattern
  claim every rival: Rhythm {
    if is_safe(pattern, rival) {
      result.rhythm.sum() * rival.size <= rival.sum() * result.rhythm.size
    }
  }

  first = first_state(pattern)
  states = Graph(first)
  answer = search(states)
  var leads = Leads()
  for at, state in states.states { leads[state] = answer.leads[at] }

  if not check_leads(first, answer.rhythm, leads) { panic("the search missed a faster rhythm") }
  prove every rival: Rhythm {
    if is_safe(pattern, rival) {
      answer.rhythm.sum() * rival.size <= rival.sum() * answer.rhythm.size
    }
  } by {
    none_is_faster(pattern, first, answer.rhythm, leads, rival)
  }

  Schedule(pattern, answer.rhythm) catch _ { panic("the search found a rhythm that clashes") }
}

// The rhythm is safe for this pattern, and no safe one beats it.
pub spec fn is_fastest(pattern: Pattern, rhythm: Rhythm) -> Bool {
  is_safe(pattern, rhythm) and every rival: Rhythm {
    if is_safe(pattern, rival) { not beats(rival, rhythm) }
  }
}

// Many patterns forbid the same gaps, and those only have to be searched once.
pub type Searches { known: Map<State, Schedule> }
  claim every forbidden, best in @known {
    is_first_state(best.pattern, forbidden) and is_fastest(best.pattern, best.rhythm)
  }

pub fn Searches.new() -> Searches { Searches { known: Map() } }

pub fn Searches.best_rhythm(edit self, pattern: Pattern) -> Rhythm {
  claim is_fastest(pattern, result)

  forbidden = first_state(pattern)
  if @known.get(forbidden) is some(best) {
    proof same_gaps_are_as_safe(pattern, best.pattern)
    return best.rhythm
  }

  best = fastest(pattern)
  @known[forbidden] = best
  best.rhythm
}

// For each state, the furthest that starts from there can get ahead of the best rhythm's pace.
type Leads = Map<State, Int>

// A start after this gap leads to a state whose lead, with what the gap gains, is within `lead`.
spec fn is_within(
  first: State,
  best: Rhythm,
  leads: Leads,
  state: State,
  lead: Int,
  gap: Gap,
) -> Bool {
  leads.get(after(first, state, gap)) is some(next) and next + best.sum() - gap * best.size <= lead
}

spec fn are_limits(first: State, best: Rhythm, leads: Leads) -> Bool {
  leads.has(first) and every state, lead in leads {
    lead >= 0 and every gap in 1..=max_span {
      is_blocked(state, gap) or is_within(first, best, leads, state, lead, gap)
    }
  }
}

// This works out each move afresh, so it doesn't rely on the graph being complete.
fn check_leads(first: State, best: Rhythm, leads: Leads) -> Bool {
  claim if result { are_limits(first, best, leads) }

  period = best.sum()
  for state, lead in leads {
    if lead < 0 { return false }
    for gap in 1..=max_span {
      if blocks(state, gap) { continue }
      next = leads.get(after(first, state, gap)) else return false
      if next + period - gap * best.size > lead { return false }
    }
  }

  leads.has(first)
}

spec fn is_first_state(pattern: Pattern, first: State) -> Bool {
  first >> max_span == 0
    and every gap in 1..max_span { is_blocked(first, gap) == collides(pattern, gap) }
}

// The state just after this batch has started.
spec fn state_at(first: State, rhythm: Rhythm, batch: Int) -> State {
  claim if first >> max_span == 0 { result >> max_span == 0 }

  if batch <= 0 { return first }
  after(first, state_at(first, rhythm, batch - 1), rhythm[(batch - 1) % rhythm.size])
}

// A safe rhythm never starts a batch at a time that an earlier state has blocked.
proof fn is_never_blocked(pattern: Pattern, first: State, rival: Rhythm, batch: Int, later: Int) {
  require is_first_state(pattern, first) and is_safe(pattern, rival) and 0 <= batch < later
  claim not is_blocked(state_at(first, rival, batch), start(rival, later) - start(rival, batch))

  never_collides(pattern, rival, batch, later)
  if batch > 0 { is_never_blocked(pattern, first, rival, batch - 1, later) }
}

// However long a safe rhythm runs, it's never further ahead than the first state's lead.
proof fn stays_behind(
  pattern: Pattern,
  first: State,
  best: Rhythm,
  leads: Leads,
  rival: Rhythm,
  batch: Int,
) {
  require is_first_state(pattern, first) and is_safe(pattern, rival) and batch >= 0
  require are_limits(first, best, leads)
  claim leads.get(state_at(first, rival, batch)) is some(lead)
    and lead + batch * best.sum() - start(rival, batch) * best.size <= (leads.get(first) else 0)

  if batch > 0 {
    stays_behind(pattern, first, best, leads, rival, batch - 1)
    is_never_blocked(pattern, first, rival, batch - 1, batch)
    state = state_at(first, rival, batch - 1)
    gap = rival[(batch - 1) % rival.size]
    prove is_within(first, best, leads, state, leads.get(state) else 0, min(gap, max_span))
  }
}

// A rhythm that was any faster would gain in every round, and so pass any lead in the end.
proof fn none_is_faster(pattern: Pattern, first: State, best: Rhythm, leads: Leads, rival: Rhythm) {
  require is_first_state(pattern, first) and are_limits(first, best, leads)
  claim if is_safe(pattern, rival) { best.sum() * rival.size <= rival.sum() * best.size }

  if is_safe(pattern, rival) {
    rounds = (leads.get(first) else 0) + 1
    stays_behind(pattern, first, best, leads, rival, rounds * rival.size)
    start_of_round(rival, rounds, 0)

    // All those rounds gain less than one each, and a gain is a whole number.
    prove rounds * (best.sum() * rival.size - rival.sum() * best.size) < rounds
  }
}
