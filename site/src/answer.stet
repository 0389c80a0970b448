// The best rhythm, and what it yields beside the plainer ways of starting batches.
import ./plant
import ./rules/schedule { average_gap }
import ./study { Method }
import ./what_if
import ./wheel { Wheel }
import ./words

pub view Answer() {
  <section class="panel answer" aria-labelledby="answer-title">
    <h2 id="answer-title">"The best rhythm"</h2>
    if study.pattern.busiest() is some(busiest) {
      <div class="verdict"><Wheel schedule={study.best}/><Figures/></div>
      <Comparison busiest={busiest}/>
      <PauseNote/>
    } else {
      <p class="empty">"Paint a cell to begin. A unit that's painted twice forbids a gap."</p>
    }
  </section>
}

view Figures() {
  live rhythm = study.best.rhythm

  <dl class="figures">
    <div>
      <dt>"Gaps to repeat"</dt>
      <dd id="best-gaps" class.long={@rhythm.size > 16}>{words.gaps(@rhythm)}</dd>
      <dd class="muted">
        "{@rhythm.size.with_noun("batch", "batches")} every {words.steps(@rhythm.sum())}"
      </dd>
    </div>
    <div><dt>"Average gap, in steps"</dt><dd id="best-average">{words.average(@rhythm)}</dd></div>
    <div><dt>"Batches a day"</dt><dd id="best-daily">{study.daily(@rhythm)}</dd></div>
  </dl>
}

// A full bar is the busiest row working without a break, or a start in every step if that yields
// less. No rhythm can beat either.
view Comparison(busiest: Size) {
  live load = study.pattern.rows[busiest].load_per_unit()
  live least_gap = max(@load, 1.0)
  live most_daily = words.batches_a_day(@least_gap, study.recipe.step_minutes)
  live limit = if @load < 1.0 {
    "a batch would start in every step"
  } else {
    "{study.row_name(busiest)} would never be idle"
  }

  <h3>"Batches a day, by when each one starts"</h3>
  <ul class="bars">
    for method in Method.all.filter(method => method != :own) {
      rhythm = study.rhythm_for(method)
      <li class.best={method == :best}>
        <span>{method.label}</span>
        <span class="bar"><i style.width="{100.0 * @least_gap / average_gap(rhythm)}%"></i></span>
        <b>{study.daily(rhythm)}</b>
      </li>
    }
  </ul>
  <p id="ceiling" class="muted">"A full bar is {@most_daily} a day, at which {@limit}."</p>
}

// Says when the figures above depend on a pause, or when one would improve them.
view PauseNote() {
  if not study.recipe.pauses.is_empty() {
    note = "These figures include a pause of {words.pauses(study.recipe.pauses)}."
    <p class="pause-note">
      <span>{words.with_tanks(note, study.tanks_for(study.best.rhythm))}</span>
      <button class="small" on.click={plant.use_pauses([])}>"Stop pausing"</button>
    </p>
  } else if what_if.trials?.proposal is some(proposal) {
    offer = "A permitted pause would raise the best to {study.daily(proposal.rhythm)} a day."
    <p class="pause-note">
      <span>{words.with_tanks(offer, what_if.proposed_tanks)}</span>
      <button class="small" on.click={plant.use_pauses(proposal.pauses)}>"Try it"</button>
    </p>
  }
}
