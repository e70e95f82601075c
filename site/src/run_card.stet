// A run at a glance.
import time
import ../../share/readings { best }
import ../../src/board { RunSummary }
import ./chart { Chart }
import ./day_words { days_ago }
import ./labels { LabelBadge, reason }
import ./plot { Plot }
import ./progress { AttemptBadge, Forecast }
import ./request_status { RequestBadge }

pub view RunCard(run: RunSummary, children: view()) {
  <li class="card run-card is-{run.label.name}">
    <div class="title">
      <h2><a href="/runs/{run.id}">{run.details.title}</a></h2>
      <span data-tip={reason(run)}><LabelBadge label={run.label}/></span>
      <p class="muted byline">{byline([run.owner, run.details.method])}</p>
      <p class="muted byline">
        <AttemptBadge run={run}/><RequestBadge run={run}/><Forecast run={run}/>
      </p>
    </div>
    if run.readings.last() is some(latest) and best(run.readings) is some(lowest) {
      <Chart plot={Plot(run.readings, 0, run.details.target)} label={reason(run)}/>
      <dl>
        <div>
          <dt>"Latest, {days_ago(time.days_between(latest.day, run.today))}"</dt>
          <dd>{latest.error.pretty()}</dd>
        </div>
        <div>
          <dt>"Best, {days_ago(run.days_without_best)}"</dt>
          <dd>{lowest.error.pretty()}</dd>
        </div>
      </dl>
    } else {
      <p class="empty">"No readings yet. It started {days_ago(run.days_without_best)}."</p>
    }
    children()
  </li>
}

pub fn byline(parts: [Str]) -> Text { parts.filter(part => not part.is_blank()).join(" · ") }
