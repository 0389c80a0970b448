// The recipe that's on the page, what follows from it, and which part of that is being looked at.
import storage
import ./plant
import ./pointer
import ./rules/attempt { attempt }
import ./rules/blocking { forbidden_gaps }
import ./rules/columns { clash_to_show, columns, pattern_in_use }
import ./rules/fastest { solve }
import ./rules/habits
import ./rules/pattern { Clash, TimedRow }
import ./rules/schedule { Gap, Rhythm, Schedule, average_gap }
import ./rules/tanks { Tanks, tanks_needed }
import ./words

pub live recipe = pointer.with_drag(plant.saved_recipe)
pub live laid_out = columns(@recipe, @recipe.pauses)
pub live pattern = pattern_in_use(@recipe)
pub live is_blank = @pattern.busiest() is none

live solution = solve(@pattern)
pub live forbidden = forbidden_gaps(@pattern)
pub live clearing = @solution.clearing

pub live graph = @solution.graph
pub live best = @solution.best

// How many batches a rhythm yields in a day, as the page writes it.
pub fn daily(rhythm: Rhythm) -> Text {
  words.batches_a_day(average_gap(rhythm), @recipe.step_minutes)
}

// The spare tanks that a rhythm needs, with the pauses that are in use.
pub fn tanks_for(rhythm: Rhythm) -> List<Tanks> { tanks_needed(@recipe, @recipe.pauses, rhythm) }

// The ways of choosing when to start that the page compares.
pub table Method | label: Str {
  best           | "Best rhythm"
  soonest        | "As soon as safe"
  steady         | "One steady gap"
  single         | "One at a time"
  own            | "My own"
}

live saved_gaps = storage.slot<Text>("gaps", "3, 5")
pub live typed_gaps = @saved_gaps.value
pub live own = attempt(@pattern, @typed_gaps)

pub fn type_gaps(typed: Str) { @saved_gaps.set(typed) }

pub fn rhythm_for(method: Method) -> Rhythm {
  match method {
    :best => @best.rhythm
    :soonest => habits.soonest(@graph)
    :steady => habits.steady(@graph)
    :single => habits.one_at_a_time(@pattern)

    // A rhythm that clashes is never run, so the best stands in for it.
    :own => if @own is :safe(accepted) { accepted.rhythm } else { @best.rhythm }
  }
}

pub var method = Method.best

pub live is_standing_in = @method == :own and @own is not :safe(_)

pub fn pick_method(picked: Method) { @method = picked }

// The rhythm that the overlay and the graph show.
pub live schedule = Schedule(@pattern, rhythm_for(@method)) catch _ {
  panic("a method's rhythm clashes")
}

pub live route = @graph.route(@schedule.rhythm) else panic("a safe rhythm isn't in the graph")

// Until a gap is picked, the longest forbidden one is explained.
var picked_gap: Gap? = none
pub live shown_gap: Gap = min(@picked_gap else (@forbidden.last() else 1), @clearing)
pub live clashes = @pattern.clashes(@shown_gap)

pub fn reason_for(gap: Size) -> Clash? { clash_to_show(@recipe, gap) }

pub fn pick_gap(gap: Gap) { @picked_gap = gap }

pub fn row_name(row: Size) -> Text { @recipe.rows.get(row)?.name else "" }

// The names of the rows that pass a test, in the grid's order.
pub fn names_where(passes: fn(TimedRow) -> Bool) -> List<Text> {
  var names = List<Text>()
  for row, timed in @pattern.rows {
    if passes(timed) { names.push(row_name(row)) }
  }

  names
}
