// The form for the day's figures.
import time
import widgets/toasts
import ../../share/figure { Figure }
import ../../share/readings { Reading, Restart, best_position, is_new_low }
import ../../share/verdict
import ../../src/board { RunSummary }
import ../../src/logbook
import ./layout { Field }

pub view ReadingForm(run: RunSummary) {
  var typed_error = ""
  var typed_day = ""
  var restart: Restart? = none
  live step_hint = run.readings.last().map(latest => {
    if @restart is none { Text("over {latest.step}") } else { Text("1 or more") }
  })

  <form
    class="reading-form"
    aria-label="New reading for {run.details.title}"
    key={run.id}
    on.submit={
      await Server.logbook.record(run.id, form)
      form.reset()
      (@typed_error, @typed_day, @restart) = ("", "", none)
      toasts.show("Reading saved for {run.details.title}.", kind: :success)
    }
  >
    <div class="figures">
      <Field
        label="Step count"
        name="step"
        inputmode="numeric"
        placeholder={@step_hint}
        required
        autocomplete="off"
      />
      <Field
        label="Error"
        name="error"
        placeholder="3.2e-5"
        required
        autocomplete="off"
        on.input={@typed_error = value}
      />
      <button class="primary">"Record"</button>
    </div>
    if not run.readings.is_empty() {
      <label class="restart">
        "Restart"
        <select name="restart" value={edit @restart}><RestartOptions/></select>
      </label>
    }
    <output>
      if Figure.read(@typed_error) is some(error) {
        {preview(run, error, time.Date.parse(@typed_day) else run.today, @restart)}
      }
    </output>
    <details>
      <summary>"Add a note or an earlier date"</summary>
      <div class="stack">
        <Field label="Note" name="note" autocomplete="off"/>
        <Field label="Date, if not today" name="day" type="date" on.input={@typed_day = value}/>
      </div>
    </details>
  </form>
}

pub view RestartOptions() {
  <option value="">"No restart"</option>
  for restart in Restart.all key restart {
    <option value={restart.name}>{restart.choice()}</option>
  }
}

// Says how the figure was understood and what it would do, so that a slip is seen before it's
// saved.
fn preview(run: RunSummary, error: Figure, day: time.Date, restart: Restart?) -> Text {
  readings = run.readings + [Reading { id: "", step: 0, error, day, restart }]
  label = verdict.label(readings, run.details.target, run.today)
  low = if best_position(readings) == run.readings.size {
    "a new best"
  } else if is_new_low(readings, run.readings.size) {
    "a new low for this attempt, but no new best"
  } else {
    "no new low"
  }

  "{error.pretty()} sets {low}. The run will be {label.name}."
}
