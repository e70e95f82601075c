// How a run's label is shown and explained.
import icons { Icon }
import time
import ../../share/readings { current_attempt }
import ../../share/verdict { Label, trend }
import ../../src/board { RunSummary }
import ./day_words { days }

// Each label has a shape as well as a color.
pub view LabelIcon(label: Label) {
  match label {
    :improving => <Icon name={icons.trending_down}/>
    :swinging => <Icon name={icons.activity}/>
    :stalled => <Icon name={icons.move_right}/>
    :unwatched => <Icon name={icons.eye_off}/>
    :converged => <Icon name={icons.circle_check}/>
    :stopped => <Icon name={icons.circle_stop}/>
  }
}

pub view LabelBadge(label: Label) {
  <span class="badge label-badge is-{label.name}"><LabelIcon label={label}/>{label.title}</span>
}

// Why the run has its label.
pub fn reason(run: RunSummary) -> Text {
  match run.label {
    :improving if run.readings.size == 1 => "It has only its first reading so far."
    :improving if current_attempt(run.readings).size == 1 =>
      "This attempt has only its first reading so far."
    :improving => "It set a new low within its last three readings."
    :swinging => "Its last three readings go up and down, with no new low."
    :stalled => "Its last three readings set no new low."
    :unwatched => unwatched_reason(run)
    :converged => "Its error is below the target."
    :stopped => "Its owner has stopped it."
  }
}

fn unwatched_reason(run: RunSummary) -> Text {
  latest = run.readings.last() else return "It has no readings yet."
  silence = days(time.days_between(latest.day, run.today))
  "No reading for {silence}. {last_seen(run)}"
}

pub fn last_seen(run: RunSummary) -> Text { "It was {trend(run.readings).name} when last seen." }
