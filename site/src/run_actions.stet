// What an owner can do to a run as a whole.
import calls
import icons { Icon }
import router
import widgets/dialog
import ../../src/board { RunSummary }
import ../../src/runs
import ./run_forms { EditRunDialog }

pub view RunActions(run: RunSummary) {
  live decision = calls.deciding_on(run.standing)
  var is_editing = false

  if @is_editing {
    <EditRunDialog run={run} key={run.id} on.close={@is_editing = false}/>
  }
  <div class="row">
    if run.may_delete { <DeleteButton run={run}/> }
    <button class="ghost" on.click={@is_editing = true}><Icon name={icons.pencil}/>"Edit"</button>
    if run.label.is_running() { <StopButton run={run} key={run.id}/> }
    if run.label is :stopped {
      <button on.click={await Server.runs.resume(@decision.seen)}>
        <Icon name={icons.play}/>"Resume"
      </button>
    }
  </div>
}

view DeleteButton(run: RunSummary) {
  <button
    class="ghost"
    on.click={
      if await dialog.confirm(
        "Delete {run.details.title}?",
        accept: "Delete it",
        is_destructive: true,
      ) {
        await Server.runs.delete(run.id)
        router.replace("/mine")
      }
    }
  >
    <Icon name={icons.trash_2}/>"Delete"
  </button>
}

pub view StopButton(run: RunSummary, label: Str = "Mark stopped") {
  live decision = calls.deciding_on(run.standing)
  var is_open = false

  <button type="button" on.click={@is_open = true}><Icon name={icons.circle_stop}/>{label}</button>
  if @is_open {
    <dialog.Dialog aria-label="Stop this run?" on.close={@is_open = false}>
      <form
        on.submit={
          await Server.runs.stop(@decision.seen, form)
          @is_open = false
        }
      >
        <h2>"Stop {run.details.title}?"</h2>
        <p class="muted">"This takes it off the board. You still have to cancel the job itself."</p>
        <label>"What was learned (optional)" <textarea name="remark"></textarea></label>
        <small class="muted">"The whole lab can read this."</small>
        <footer>
          <button type="button" on.click={@is_open = false}>"Cancel"</button>
          <button class="danger">"Stop the run"</button>
        </footer>
      </form>
    </dialog.Dialog>
  }
}
