// The forbidden gaps, and the reason for each.
import ./colors { color_of }
import ./rules/pattern { Clash }
import ./rules/schedule { Gap }
import ./study
import ./words

pub view Gaps() {
  <section class="gaps" aria-labelledby="gaps-title">
    <header>
      <h2 id="gaps-title">"Forbidden gaps"</h2>
      <div class="strip" role="group" aria-label="Gaps between starts">
        for gap in 1..=study.clearing { <GapButton gap={gap}/> }
      </div>
    </header>
    if study.pattern.rows.any(row => row.count > 1 and row.load() > 0) {
      <p id="crowding" class="muted">{explain_crowding()}</p>
    }
    <div class="reason">
      if study.reason_for(study.shown_gap) is some(clash) {
        <p id="gap-reason">
          <strong>"A gap of {study.shown_gap} is forbidden. "</strong>
          {explain(clash, study.clashes.size - 1)}
        </p>
        <ClashPicture clash={clash} first={0} second={1}/>
      } else {
        <p id="gap-reason">{explain_safe(study.shown_gap)}</p>
      }
    </div>
  </section>
}

view GapButton(gap: Gap) {
  live is_forbidden = study.forbidden.has(gap)
  live label = words.gap_label(gap, study.clearing)

  <button
    class="plain gap"
    class.forbidden={@is_forbidden}
    aria-label="Gap {@label}, {if @is_forbidden { "forbidden" } else { "allowed" }}"
    aria-pressed={gap == study.shown_gap}
    on.click={study.pick_gap(gap)}
  >
    {@label}
  </button>
}

fn explain(clash: Clash, others: Int) -> Text {
  late = words.column_name(study.laid_out[clash.late])
  early = words.column_name(study.laid_out[clash.early])
  reason = "{study.row_name(clash.row)} would be needed for {late} of one batch and {early} of the next at once."
  if others == 0 { return reason }
  "{reason} {others.with_noun("more pair of cells clashes", "more pairs of cells clash")} too."
}

fn explain_safe(gap: Gap) -> Text {
  if study.pattern.rows.all(row => row.load() <= 1) {
    return "No unit is painted twice, so no gap is forbidden."
  }

  opening = if study.forbidden.is_empty() { "No gap is forbidden. " } else { "" }
  if gap == study.clearing {
    return "{opening}A gap of {gap} or more is always safe, whatever came before it."
  }

  "{opening}Two batches can start {words.steps(gap)} apart. But gaps add up, so a third has to keep clear of both."
}

fn explain_crowding() -> Text {
  rule = "Only a row with one unit forbids a gap."
  names = study.names_where(row => row.can_be_crowded())
  if names.is_empty() { return rule }
  "{rule} {words.listed(names)} can still block a start, because of several earlier batches together."
}

// The clash's row for each of two batches, with the second moved along by the gap between them.
pub view ClashPicture(clash: Clash, first: Size, second: Size) {
  <div class="picture" role="img" aria-label="The two batches' use of {study.row_name(clash.row)}">
    <BatchRow clash={clash} batch={first} start={0}/>
    <BatchRow clash={clash} batch={second} start={clash.late - clash.early}/>
  </div>
}

view BatchRow(clash: Clash, batch: Size, start: Int) {
  live length = study.laid_out.size

  <span>"Batch {batch + 1}"</span>
  <div class="track batch-{color_of(batch)}">
    for time in 0..@length + clash.late - clash.early {
      <i
        class.running={0 <= time - start < @length}
        class.used={study.pattern.uses(clash.row, time - start)}
        class.hit={time == clash.late}
      ></i>
    }
  </div>
}
