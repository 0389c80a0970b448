// Whether a pause would raise the output, with every permitted one that was tested.
import fields
import extra/data_table
import ./plant
import ./rules/recipe { Holder, Step, Wait, max_pause }
import ./rules/schedule { average_gap }
import ./rules/trials { Trials }
import ./study
import ./what_if
import ./words
import ./working { Working }

pub view PauseTests() {
  <section class="panel pauses" aria-labelledby="pauses-title">
    <hgroup>
      <h2 id="pauses-title">"Would a pause help?"</h2>
      <p>
        "Holding a batch back moves its later visits, and so changes the forbidden gaps. "
        "Every pause that you permit is tested, up to {max_pause} steps in all."
      </p>
    </hgroup>
    <div class="limits">
      for step, wait in study.recipe.waits key step {
        if wait > 0 { <Limit step={step} wait={wait}/> }
      }
    </div>
    <p id="pause-verdict" class="pause-note" aria-busy={what_if.trials is none}>
      if what_if.trials is some(trials) { {verdict(trials)} } else { <Working what="pauses"/> }
    </p>
    if study.recipe.waits.sum() > 0 { <TrialTable/> }
    <p class="muted assumption">
      "A batch that waits in its unit keeps every unit of the step before. "
      "A spare tank frees each one that isn't also painted in the step after. "
      "It holds one batch, so a rhythm may need several at one place."
    </p>
  </section>
}

view Limit(step: Step, wait: Wait) {
  <div class="limit">
    <label>
      <span>"After step {step + 1}"</span>
      <select
        aria-label="Longest wait after step {step + 1}"
        value={wait}
        on.change={plant.change(it => it.set_wait(step, value))}
      >
        for most in 1..=max_pause { <option value="{most}">"up to {words.steps(most)}"</option> }
      </select>
    </label>
    <select
      aria-label="Where it waits after step {step + 1}"
      value={study.recipe.holder(step)}
      on.change={plant.change(it => it.set_holder(step, value))}
    >
      for holder in Holder.all { <option value={holder.name}>{holder.label}</option> }
    </select>
  </div>
}

fn verdict(trials: Trials) -> Text {
  if trials.is_complete { return finding(trials) }
  "{finding(trials)} You've also permitted more than {max_pause} steps in all, which wasn't tested."
}

fn finding(trials: Trials) -> Text {
  unpaused = trials.unpaused.rhythm
  if trials.proposal is some(best) {
    cut = "from {words.average(unpaused)} to {words.average(best.rhythm)}"
    gain = words.change_in_output(best.rhythm, unpaused)
    yes = "Yes. Pausing {words.pauses(best.pauses)} cuts the average gap {cut}. Output: {gain}."
    return words.with_tanks(yes, what_if.proposed_tanks)
  }

  if trials.all.size == 1 {
    return "The material can't wait anywhere yet. Press an hourglass under the grid where it can."
  }

  tested = if trials.is_complete {
    "No. None of the permitted pauses"
  } else {
    "None of the pauses that were tested"
  }

  "{tested} beats the average gap of {words.average(unpaused)} without one."
}

// `trial` is a position among the trials.
data TrialRow is fields.Fields { trial: Size, pause: Text, gap: F64, output: F64 }

// It stays, with no rows, while the trials are awaited, so that it keeps its order.
view TrialTable() {
  live rows =
    what_if.trials.map(trials => List.filled_by(trials.all.size, at => row_for(trials, at)))
  live columns = [
    data_table.column("pause", "Pause", sortable: false),
    data_table.column("gap", "Average gap", width: 124, numeric: true),
    data_table.column("output", "Output", width: 104, numeric: true),
    data_table.actions_column("Use", width: 84),
  ]

  live table = data_table.table(@rows, row => row.pause, @columns, is_paged: false)

  <data_table.Table table={@table} label="Pauses that were tested" style.max-height="23rem">
    view cell(row, field) { <TrialCell row={row} field={field}/> }
  </data_table.Table>
}

fn row_for(trials: Trials, at: Size) -> TrialRow {
  trial = trials.all[at]
  pause = if trial.pauses.is_empty() { "No pause" } else { words.pauses(trial.pauses) }
  TrialRow {
    trial: at,
    pause,
    gap: average_gap(trial.rhythm),
    output: 1.0 / average_gap(trial.rhythm),
  }
}

view TrialCell(row: TrialRow, field: Str) {
  trials = what_if.trials else return
  trial = trials.all.get(row.trial) else return

  // A link may have its pauses in any order, and a trial's are sorted.
  is_in_use = trial.pauses == study.recipe.pauses.sorted()

  match field {
    "pause" => <span class="pause">{row.pause}</span>
    "gap" => <span class="average">{words.average(trial.rhythm)}</span>
    "output" => <span class="output" class.better={row.gap < average_gap(trials.unpaused.rhythm)}>
      {words.change_in_output(trial.rhythm, trials.unpaused.rhythm)}
    </span>
    else => <button
      class="small use"
      aria-label="Use {row.pause}"
      aria-pressed={is_in_use}
      on.click={plant.use_pauses(trial.pauses)}
    >
      if is_in_use { "In use" } else { "Use" }
    </button>
  }
}
