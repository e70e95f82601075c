// All about one run.
import locale
import time
import ../../share/readings { best_position }
import ../../share/verdict { lead_in_position }
import ../../src/board { RunSummary }
import ../../src/requests
import ./chart { Chart, ChartKey }
import ./conversation { Conversation }
import ./day_words { days, days_ago }
import ./history { History }
import ./labels { LabelBadge, reason }
import ./layout { Shell }
import ./plot { Plot }
import ./progress { AttemptBadge, Forecast, readings_since_best }
import ./reading_form { ReadingForm }
import ./readings_table { ReadingsTable }
import ./run_actions { RunActions }
import ./run_card { byline }
import ./steps { with_steps }

view RunScreen(id: Text) at "/runs/{id}" in Shell {
  live run = await Server.board.one(id)
  live events = await Server.board.history(id)
  live case = await Server.requests.about(id)
  live details = @run.details

  <title>{@details.title}</title>
  <header>
    <hgroup>
      <h1>{@details.title}</h1>
      started: Text = "started {locale.date(@details.started)}"
      <p>{byline([@run.owner, @details.method, @details.place, started])}</p>
    </hgroup>
    if @run.is_mine { <RunActions run={@run}/> }
  </header>
  <p class="verdict">
    <LabelBadge label={@run.label}/>
    <AttemptBadge run={@run}/>
    <span>{reason(@run)}</span>
    <Forecast run={@run}/>
    if @run.has_owner_left { <span class="warning">"Its owner has left the lab."</span> }
  </p>
  <div class="run-parts is-{@run.label.name}">
    <div class="stack">
      <Figures run={@run}/>
      if not @run.readings.is_empty() { <ChartCard run={@run}/> }
    </div>
    <div class="stack beside">
      if @run.is_mine and @run.label.is_running() {
        <div class="card stack">
          <h2>"New reading"</h2>
          <ReadingForm run={@run} key={id}/>
        </div>
      }
      if @case is some(case) and (case.may_ask or not case.messages.is_empty()) {
        <Conversation case={case}/>
      }
      if not @events.is_empty() { <History events={@events}/> }
    </div>
    if not @run.readings.is_empty() { <div class="stack"><ReadingsTable run={@run}/></div> }
  </div>
}

view Figures(run: RunSummary) {
  live readings = with_steps(run.readings)

  <dl class="stats">
    if @readings.last() is some((latest, latest_steps))
        and best_position(run.readings) is some(best_at) {
      (lowest, lowest_steps) = @readings[best_at]
      <div>
        <dt>"Latest"</dt>
        <dd>{latest.error.pretty()}</dd>
        <dd>"{latest_steps.name()}, {days_ago(time.days_between(latest.day, run.today))}"</dd>
      </div>
      <div>
        <dt>"Best"</dt>
        <dd>{lowest.error.pretty()}</dd>
        <dd>{lowest_steps.name()}</dd>
      </div>
    }
    <div><dt>"Target"</dt><dd>{run.details.target.pretty()}</dd></div>
    if run.label.is_running() {
      <div>
        <dt>"No new best for"</dt>
        <dd>{days(run.days_without_best)}</dd>
        <dd>{readings_since_best(run)}</dd>
      </div>
    }
  </dl>
}

view ChartCard(run: RunSummary) {
  var is_close_up = false

  live plot = if @is_close_up {
    Plot(run.readings, lead_in_position(run.readings), none)
  } else {
    Plot(run.readings, 0, run.details.target)
  }

  <div class="card stack">
    <div class="row">
      <h2>
        if @plot.is_restarted { "Error by total steps" } else { "Error by step" }
      </h2>
      <div class="segmented end" role="group" aria-label="Range">
        <button class="small" aria-pressed={not @is_close_up} on.click={@is_close_up = false}>
          "Whole run"
        </button>
        <button class="small" aria-pressed={@is_close_up} on.click={@is_close_up = true}>
          "Close-up"
        </button>
      </div>
    </div>
    <Chart plot={@plot} label={reason(run)} is_large={true}/>
    <ChartKey is_restarted={@plot.is_restarted}/>
  </div>
}
