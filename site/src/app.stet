import browser
import widgets/dialog
import widgets/toasts
import widgets/tooltips
import ./answer { Answer }
import ./editor { Editor }
import ./gaps { Gaps }
import ./pauses { PauseTests }
import ./plant
import ./pointer { drop_second_halves }
import ./sequences { Sequences }
import ./study
import ./timeline { Timeline }
import ./toolbar { Toolbar, press_key }
import ./units { UnitTests }

view Page() {
  <main class="page" on.mount={drop_second_halves(element)} on.keydown={press_key(event)}>
    <header class="masthead">
      <hgroup>
        <h1>"Batch Starting Rhythm"</h1>
        <p>
          "Start a batch too soon and it clashes with the last. Find the rhythm that yields the most."
        </p>
      </hgroup>
      <Toolbar/>
    </header>
    if plant.is_unreadable {
      <p class="panel" role="alert">"Your saved batch couldn't be read, so this is an example."</p>
    }
    <div class="pair">
      <div class="panel"><Editor/><Gaps/></div>
      <Answer/>
    </div>
    if not study.is_blank {
      <Timeline/>
      <div class="pair even"><Sequences/><PauseTests/></div>
    }
    <UnitTests/>
    <dialog.ConfirmDialog/>
    <toasts.ToastList/>
    <tooltips.Tooltips/>
  </main>
}
