// How a run's label is shown and explained.
import icons { Icon }
import locale
import time
import ../../share/readings {
  attempt_number, attempts_since_best, count_since_best, current_attempt,
}
import ../../share/verdict { Label, trend }
import ../../src/age { Age }
import ../../src/board { RunSummary }
import ./pace { pace_of }

// Each label has a shape as well as a color.
pub view LabelIcon(label: Label) {
  match label {
    :improving => <Icon name={icons.trending_down}/>
    :swinging => <Icon name={icons.activity}/>
    :stalled => <Icon name={icons.move_right}/>
    :unwatched => <Icon name={icons.eye_off}/>
    :converged => <Icon name={icons.circle_check}/>
    :stopped => <Icon name={icons.circle_stop}/>
  }
}

pub view LabelBadge(label: Label) {
  <span class="badge label-badge is-{label.name}"><LabelIcon label={label}/>{label.title}</span>
}

pub view AttemptBadge(run: RunSummary) {
  live number = attempt_number(run.readings)

  if @number > 1 { <span class="badge attempt">"Attempt {@number}"</span> }
}

// This has no icon, color or fill, so that it isn't taken for a label.
pub view RequestBadge(run: RunSummary) {
  if run.last_word is some(word) {
    <span class="badge request-badge">
      match word.stance {
        :asked => "Asked {days_ago(word.age.days)}"
        :defended => "Defended {days_ago(word.age.days)}"
      }
    </span>
  }
}

// Minutes or hours at first, and then the same calendar days as the badge.
pub view MessageAge(age: Age) {
  <time datetime="{age.since}" title={locale.date_time(age.since)}>
    match age.elapsed {
      some(elapsed) => "{locale.relative_time(age.since, age.since + elapsed)}"
      none => "{days_ago(age.days)}"
    }
  </time>
}

pub view Forecast(run: RunSummary) {
  if run.label is :improving and pace_of(run.readings, run.details.target) is some(pace) {
    <span class="forecast" class.warning={pace is :creeping}>
      match pace {
        :days_left(count) => "About {days(count)} to go at this pace."
        :creeping => "Over 2 months to go at this pace."
      }
    </span>
  }
}

// Once a run has a restart, a count no longer says which reading is meant.
pub fn step_name(step: Int, total: Int, is_restarted: Bool) -> Text {
  if is_restarted { "step {step} (total {total})" } else { "step {step}" }
}

pub fn days(count: Int) -> Text { count.with_noun("day", "days") }

pub fn days_ago(count: Int) -> Text {
  match count {
    0 => "today"
    1 => "yesterday"
    else => "{count} days ago"
  }
}

pub fn readings_since_best(run: RunSummary) -> Text {
  match count_since_best(run.readings) {
    0 if run.readings.is_empty() => "no readings yet"
    0 => "no readings since"
    count => "{count.with_noun("reading", "readings")} since"
  }
}

pub fn work_since_best(run: RunSummary) -> Text {
  attempts = attempts_since_best(run.readings)
  if attempts == 0 { return readings_since_best(run) }
  readings = count_since_best(run.readings).with_noun("reading", "readings")
  "{readings} and {attempts.with_noun("attempt", "attempts")} since"
}

// Why the run has its label.
pub fn reason(run: RunSummary) -> Text {
  match run.label {
    :improving if run.readings.size == 1 => "It has only its first reading so far."
    :improving if current_attempt(run.readings).size == 1 =>
      "This attempt has only its first reading so far."
    :improving => "It set a new low within its last three readings."
    :swinging => "Its last three readings go up and down, with no new low."
    :stalled => "Its last three readings set no new low."
    :unwatched => unwatched_reason(run)
    :converged => "Its error is below the target."
    :stopped => "Its owner has stopped it."
  }
}

fn unwatched_reason(run: RunSummary) -> Text {
  latest = run.readings.last() else return "It has no readings yet."
  silence = days(time.days_between(latest.day, run.today))
  "No reading for {silence}. {last_seen(run)}"
}

pub fn last_seen(run: RunSummary) -> Text { "It was {trend(run.readings).name} when last seen." }
