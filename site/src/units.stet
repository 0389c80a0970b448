// Whether one more unit would raise the output, with the test of each row.
import ./findings { Finding, FindingTable, Headings, Working }
import ./plant
import ./rules/additions { Addition, proposal }
import ./rules/pattern { max_units }
import ./rules/schedule { is_never_idle }
import ./study
import ./what_if
import ./words

pub view UnitTests() {
  <section class="panel units" aria-labelledby="units-title">
    <hgroup>
      <h2 id="units-title">"Would another unit help?"</h2>
      <p>
        "Each painted row is tested with one more unit, up to {max_units}. "
        "Everything else stays as it is, including the pauses in use."
      </p>
    </hgroup>
    <div class="findings">
      <p id="unit-verdict" aria-busy={what_if.additions is none}>
        if what_if.additions is some(additions) {
          {verdict(additions)}
        } else {
          <Working what="units"/>
        }
      </p>
      if what_if.additions?.size != 0 { <AdditionTable/> }
    </div>
  </section>
}

// As in "a second Pump".
fn describe(addition: Addition) -> Text {
  "a {if addition.count == 2 { "second" } else { "third" }} {study.row_name(addition.row)}"
}

fn verdict(additions: [Addition]) -> Text {
  if study.is_blank { return "No row is painted yet, so there's none to test." }
  if additions.is_empty() {
    return "Every painted row already has {max_units} units, which is the most that a row can have."
  }

  best = study.best.rhythm
  if proposal(additions, best) is some(first) {
    gain = words.change_in_output(first.rhythm, best)
    yes = "Yes. Adding {describe(first)} raises the best from {study.daily(best)} to {study.daily(first.rhythm)} a day. Output: {gain}."

    // The note on the pauses in use has the tanks for the best as it is, and this may need more.
    tanks = study.tanks_for(first.rhythm)
    return if tanks == study.tanks_for(best) { yes } else { words.with_tanks(yes, tanks) }
  }

  full = study.names_where(row => is_never_idle(row, best))
  if full.is_empty() { return "No single unit helps." }
  "No single unit helps. {words.listed(full)} {if full.size == 1 { "is" } else { "are" }} never idle in the best rhythm."
}

fn finding_for(addition: Addition) -> Finding {
  Addition { row, rhythm, .. } = addition
  Finding {
    name: study.row_name(row),
    figure: study.daily(rhythm),
    rhythm,
    before: study.best.rhythm,
  }
}

view AdditionTable() {
  <FindingTable
    findings={what_if.additions.map(additions => additions.map(it => finding_for(it)))}
    label="Units that were tested"
    headings={Headings { name: "One more", figure: "Batches a day", action: "Add" }}
    is_sortable={false}
  >
    view button(at) {
      if what_if.additions?.get(at) is some(addition) { <AddButton addition={addition}/> }
    }
  </FindingTable>
}

view AddButton(addition: Addition) {
  <button
    class="small"
    aria-label="Add {describe(addition)}"
    on.click={plant.change(it => it.set_count(addition.row, addition.count))}
  >
    "Add"
  </button>
}
