// Whether a pause would raise the output, with every permitted one that was tested.
import ./findings { Finding, FindingTable, Headings, Working }
import ./plant
import ./rules/recipe { Holder, Step, Wait, max_pause }
import ./rules/trials { Trial, Trials }
import ./study
import ./what_if
import ./words

pub view PauseTests() {
  <section class="panel pauses" aria-labelledby="pauses-title">
    <hgroup>
      <h2 id="pauses-title">"Would a pause help?"</h2>
      <p>
        "Holding a batch back moves its later visits, and so changes the forbidden gaps. "
        "Every pause that you permit is tested, up to {max_pause} steps in all."
      </p>
    </hgroup>
    <div class="limits">
      for step, wait in study.recipe.waits key step {
        if wait > 0 { <Limit step={step} wait={wait}/> }
      }
    </div>
    <p id="pause-verdict" class="pause-note" aria-busy={what_if.trials is none}>
      if what_if.trials is some(trials) { {verdict(trials)} } else { <Working what="pauses"/> }
    </p>
    if study.recipe.waits.sum() > 0 { <TrialTable/> }
    <p class="muted assumption">
      "A batch that waits in its unit keeps every unit of the step before. "
      "A spare tank frees each one that isn't also painted in the step after. "
      "It holds one batch, so a rhythm may need several at one place."
    </p>
  </section>
}

view Limit(step: Step, wait: Wait) {
  <div class="limit">
    <label>
      <span>"After step {step + 1}"</span>
      <select
        aria-label="Longest wait after step {step + 1}"
        value={wait}
        on.change={plant.change(it => it.set_wait(step, value))}
      >
        for most in 1..=max_pause { <option value="{most}">"up to {words.steps(most)}"</option> }
      </select>
    </label>
    <select
      aria-label="Where it waits after step {step + 1}"
      value={study.recipe.holder(step)}
      on.change={plant.change(it => it.set_holder(step, value))}
    >
      for holder in Holder.all { <option value={holder.name}>{holder.label}</option> }
    </select>
  </div>
}

fn verdict(trials: Trials) -> Text {
  if trials.is_complete { return conclusion(trials) }
  "{conclusion(trials)} You've also permitted more than {max_pause} steps in all, which wasn't tested."
}

fn conclusion(trials: Trials) -> Text {
  unpaused = trials.unpaused.rhythm
  if trials.proposal is some(best) {
    cut = "from {words.average(unpaused)} to {words.average(best.rhythm)}"
    gain = words.change_in_output(best.rhythm, unpaused)
    yes = "Yes. Pausing {words.pauses(best.pauses)} cuts the average gap {cut}. Output: {gain}."
    return words.with_tanks(yes, what_if.proposed_tanks)
  }

  if trials.all.size == 1 {
    return "The material can't wait anywhere yet. Press an hourglass under the grid where it can."
  }

  tested = if trials.is_complete {
    "No. None of the permitted pauses"
  } else {
    "None of the pauses that were tested"
  }

  "{tested} beats the average gap of {words.average(unpaused)} without one."
}

fn finding_for(trial: Trial, unpaused: Trial) -> Finding {
  Finding {
    name: describe(trial),
    figure: words.average(trial.rhythm),
    rhythm: trial.rhythm,
    before: unpaused.rhythm,
  }
}

fn describe(trial: Trial) -> Text {
  if trial.pauses.is_empty() { "No pause" } else { words.pauses(trial.pauses) }
}

view TrialTable() {
  <FindingTable
    findings={what_if.trials.map(trials => trials.all.map(it => finding_for(it, trials.unpaused)))}
    label="Pauses that were tested"
    headings={Headings { name: "Pause", figure: "Average gap", action: "Use" }}
    is_sortable={true}
    style.max-height="23rem"
  >
    view button(at) {
      if what_if.trials?.all.get(at) is some(trial) { <UseButton trial={trial}/> }
    }
  </FindingTable>
}

view UseButton(trial: Trial) {
  // A link may have its pauses in any order, and a trial's are sorted.
  live is_in_use = trial.pauses == study.recipe.pauses.sorted()

  <button
    class="small use"
    aria-label="Use {describe(trial)}"
    aria-pressed={@is_in_use}
    on.click={plant.use_pauses(trial.pauses)}
  >
    if @is_in_use { "In use" } else { "Use" }
  </button>
}
