// How far a run has come: which attempt it's on, its pace, and the work done since its best.
import ../../share/readings { attempt_number, attempts_since_best, count_since_best }
import ../../src/board { RunSummary }
import ./day_words { days }
import ./pace { pace_of }

pub view AttemptBadge(run: RunSummary) {
  live number = attempt_number(run.readings)

  if @number > 1 { <span class="badge attempt">"Attempt {@number}"</span> }
}

pub view Forecast(run: RunSummary) {
  if run.label is :improving and pace_of(run.readings, run.details.target) is some(pace) {
    <span class="forecast" class.warning={pace is :creeping}>
      match pace {
        :days_left(count) => "About {days(count)} to go at this pace."
        :creeping => "Over 2 months to go at this pace."
      }
    </span>
  }
}

pub fn readings_since_best(run: RunSummary) -> Text {
  match count_since_best(run.readings) {
    0 if run.readings.is_empty() => "no readings yet"
    0 => "no readings since"
    count => "{count.with_noun("reading", "readings")} since"
  }
}

pub fn work_since_best(run: RunSummary) -> Text {
  attempts = attempts_since_best(run.readings)
  if attempts == 0 { return readings_since_best(run) }
  readings = count_since_best(run.readings).with_noun("reading", "readings")
  "{readings} and {attempts.with_noun("attempt", "attempts")} since"
}
