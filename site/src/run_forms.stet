// The forms that add a run and edit its details.
import editing { Draft }
import icons { Icon }
import time
import widgets/dialog
import ../../src/board { RunSummary }
import ../../src/run { Details }
import ../../src/runs
import ./layout { Field }

pub view NewRunButton() {
  live today = Server.board.today()
  var is_open = false

  <button class="primary" on.click={@is_open = true}><Icon name={icons.plus}/>"New run"</button>
  if @is_open and @today is some(today) {
    <NewRunDialog today={today} on.close={@is_open = false}/>
  }
}

view NewRunDialog(today: time.Date, on.close) {
  var draft = Draft<Details>.blank().preset((edit new) => new.started.set(today))

  <dialog.Dialog aria-label="Add a run" on.close={on.close()}>
    <form
      edits={edit @draft}
      key={1}
      on.submit={
        _ = await Server.runs.start(form)
        await on.close()
      }
    >
      <h2>"Add a run"</h2>
      <DetailsFields details={edit @draft}/>
      <footer>
        <button type="button" on.click={on.close()}>"Cancel"</button>
        <button class="primary">"Add to the board"</button>
      </footer>
    </form>
  </dialog.Dialog>
}

pub view EditRunDialog(run: RunSummary, on.close) {
  var draft = Draft.of(run.details)

  <dialog.Dialog aria-label="Edit this run" on.close={on.close()}>
    <form
      edits={edit @draft}
      key={run.id}
      on.submit={
        await Server.runs.update(run.id, form)
        await on.close()
      }
    >
      <h2>"Edit this run"</h2>
      <DetailsFields details={edit @draft}/>
      <p class="muted">"A new target or start will show in the run's history."</p>
      <footer>
        <button type="button" on.click={on.close()}>"Cancel"</button>
        <button class="primary">"Save"</button>
      </footer>
    </form>
  </dialog.Dialog>
}

view DetailsFields(edit details: Draft<Details>) {
  <Field
    label="Name"
    value={edit @details.title}
    placeholder="Fe(II) porphyrin, quintet"
    required
    autofocus
  />
  <Field
    label="Method (optional)"
    value={edit @details.method}
    placeholder="CASSCF(8,11)/def2-TZVP"
  />
  <Field label="Running on (optional)" value={edit @details.place} placeholder="LUMI, job 4417302"/>
  <div class="field-pair">
    <Field label="Target error" value={edit @details.target} placeholder="1e-8" required/>
    <Field label="Started" type="date" value={edit @details.started} required/>
  </div>
}
