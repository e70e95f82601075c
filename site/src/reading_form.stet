// The form for the day's figures.
import time
import widgets/toasts
import ../../share/figure { Figure }
import ../../share/readings { Reading, is_new_low }
import ../../share/verdict
import ../../src/board { RunSummary }
import ../../src/logbook
import ./layout { Field }

pub view ReadingForm(run: RunSummary) {
  var typed_error = ""
  var typed_day = ""
  live step_hint = run.readings.last().map(latest => Text("over {latest.step}"))

  <form
    class="reading-form"
    aria-label="New reading for {run.details.title}"
    key={run.id}
    on.submit={
      await Server.logbook.record(run.id, form)
      form.reset()
      (@typed_error, @typed_day) = ("", "")
      toasts.show("Reading saved for {run.details.title}.", kind: :success)
    }
  >
    <div class="figures">
      <Field
        label="Step count"
        name="step"
        inputmode="numeric"
        placeholder={@step_hint}
        required
        autocomplete="off"
      />
      <Field
        label="Error"
        name="error"
        placeholder="3.2e-5"
        required
        autocomplete="off"
        on.input={@typed_error = value}
      />
      <button class="primary">"Record"</button>
    </div>
    <output>
      if Figure.read(@typed_error) is some(error) {
        {preview(run, error, time.Date.parse(@typed_day) else run.today)}
      }
    </output>
    <details>
      <summary>"Add a note or an earlier date"</summary>
      <div class="stack">
        <Field label="Note" name="note" autocomplete="off"/>
        <Field label="Date, if not today" name="day" type="date" on.input={@typed_day = value}/>
      </div>
    </details>
  </form>
}

// Says how the figure was understood and what it would do, so that a slip is seen before it's
// saved.
fn preview(run: RunSummary, error: Figure, day: time.Date) -> Text {
  readings = run.readings + [Reading { id: "", step: 0, error, day }]
  label = verdict.label(readings, run.details.target, run.today)
  low = if is_new_low(readings, run.readings.size) { "a new low" } else { "no new low" }
  "{error.pretty()} sets {low}. The run will be {label.name}."
}
