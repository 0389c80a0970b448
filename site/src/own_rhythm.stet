// A field for trying a rhythm of one's own, which says why one is refused.
import ./gaps { ClashPicture }
import ./rules/attempt { max_typed_gaps }
import ./rules/demand { Overfill }
import ./rules/schedule { Conflict, Rhythm, is_faster, max_gap }
import ./study
import ./words

pub view OwnRhythm() {
  <div class="own">
    <label>
      "Your gaps"
      <input
        autocomplete="off"
        aria-invalid={study.is_standing_in}
        value={study.typed_gaps}
        on.input={study.type_gaps(value)}
      />
    </label>
    <div class="outcome">
      <p id="own-outcome" role="status" class.refused={study.is_standing_in}>
        match study.own {
          :safe(schedule) => "{compare(schedule.rhythm)}"
          :clashing(rhythm, :conflict(conflict)) => "{explain(rhythm, conflict)}"
          :clashing(_, :overfill(overfill)) => "{explain_overfill(overfill)}"
          :unreadable => "Type up to {max_typed_gaps} whole numbers from 1 to {max_gap}, such as 3, 5."
        }
      </p>
      if study.own is :clashing(_, :conflict(conflict))
          and study.reason_for(conflict.gap) is some(clash) {
        <ClashPicture clash={clash} first={conflict.first} second={conflict.second}/>
      }
    </div>
  </div>
}

fn compare(rhythm: Rhythm) -> Text {
  if not is_faster(study.best.rhythm, rhythm) { return "Safe, and as fast as the best." }
  "Safe. Its output is {words.change_in_output(rhythm, study.best.rhythm)} against the best."
}

fn explain(rhythm: Rhythm, conflict: Conflict) -> Text {
  clash = study.reason_for(conflict.gap) else panic("a conflict has no cells")
  batches = "Batches {conflict.first + 1} and {conflict.second + 1}"
  place = if conflict.second >= rhythm.size { " as the rhythm repeats" } else { "" }
  need = "and both need {study.row_name(clash.row)}"
  "Not safe. {batches} would start {words.steps(conflict.gap)} apart{place}, {need}."
}

fn explain_overfill(overfill: Overfill) -> Text {
  batches = words.listed(overfill.batches.map(batch => "{batch + 1}"))
  need = "would all need {study.row_name(overfill.row)} at step {overfill.time + 1}"
  "Not safe. Batches {batches} {need}, and it has {study.pattern.rows[overfill.row].count} units."
}
