// Correcting or removing a reading that was entered wrongly.
import calls
import editing { Draft }
import widgets/dialog
import ../../share/readings { Reading }
import ../../src/logbook
import ./layout { Field }
import ./reading_form { RestartOptions }

pub view ReadingEditor(run_id: Str, reading: Reading, on.close) {
  live decision = calls.deciding_on(reading)
  var draft = Draft.of(reading)

  <dialog.Dialog aria-label="Correct a reading" on.close={on.close()}>
    <form
      edits={edit @draft}
      key={reading.id}
      on.submit={
        await Server.logbook.correct(run_id, reading.id, form)
        await on.close()
      }
    >
      <h2>"Correct a reading"</h2>
      <p class="muted">"The run's history will show what it was before."</p>
      <div class="field-pair">
        <Field label="Step" inputmode="numeric" value={edit @draft.step} required/>
        <Field label="Error at that step" value={edit @draft.error} required autofocus/>
      </div>
      <div>
        <label>"Restart mark" <select value={edit @draft.restart}><RestartOptions/></select></label>
      </div>
      <Field label="Read on" type="date" value={edit @draft.day} required/>
      <Field label="Note (optional)" value={edit @draft.note}/>
      <footer>
        <button
          type="button"
          class="ghost danger"
          on.click={
            await Server.logbook.remove(run_id, @decision.seen)
            await on.close()
          }
        >
          "Remove reading"
        </button>
        <button type="button" class="end" on.click={on.close()}>"Cancel"</button>
        <button class="primary">"Save"</button>
      </footer>
    </form>
  </dialog.Dialog>
}
