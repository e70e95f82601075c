// A calculation, as it's saved.
import calls
import time
import server/store
import ../share/figure { Figure }
import ../share/readings { Reading, Readings, best, best_position, has_converged, sets_new_best }
import ../share/verdict { Label }
import ./roles

// A form shows the message that follows each `where`.
pub type Title = Text
  where not it.is_blank() and it.char_count() <= 80, "Name the run, in up to 80 characters."

pub type Caption = Text where it.char_count() <= 80, "Keep this to 80 characters."
pub type Remark = Text where it.char_count() <= 1_000, "Keep this to 1,000 characters."

// What the owner says about a run. `place` is where it's running, such as a cluster and a job id.
pub data Details {
  title: Title,
  method: Caption,
  place: Caption,
  target: Figure,
  started: time.Date,
}

pub data Run {
  owner_id: Text,
  details: Details,
  readings: Readings = [],
  stopped_at: Moment? = none,
}

// An entry in a run's history.
pub data Event { at: Moment, change: Change }

pub type Change =
  | stopped(Remark)
  | resumed
  | corrected(from: Reading, to: Reading)
  | removed(Reading)
  | target_moved(from: Figure, to: Figure)
  | start_moved(from: time.Date, to: time.Date)
  | restarted(Reading)

pub type Stage = running | converged | stopped

// What someone is to a run. A leader is only an owner where their own run is concerned.
pub type Party = owner | leader | colleague

pub data RunIndexes { stage: store.Index<Text>, owner: store.Index<Text> }

pub RunIndexes is store.Indexes<Text, Run> {
  fn add_keys(edit self, _id: Text, run: Run) {
    @stage.add(run.stage().name)
    @owner.add(run.owner_id)
  }
}

pub fn Run.party(self, user_id: Str, rank: Int) -> Party {
  claim (result == :owner) == (user_id == @owner_id)
  claim (result == :leader) == (user_id != @owner_id and rank >= roles.Role.leader.rank())

  if user_id == @owner_id { :owner } else if roles.is_leader(rank) { :leader } else { :colleague }
}

pub fn Run.stage(self) -> Stage {
  spec is_done = @readings.last() is some(latest) and latest.error.value < @details.target.value
  claim (result == :stopped) == (@stopped_at is not none)
  claim (result == :converged) == (@stopped_at is none and is_done)

  if @stopped_at is not none { return :stopped }
  if has_converged(@readings, @details.target) { :converged } else { :running }
}

pub fn Run.check_running(self) {
  match @stage() {
    :running => {}
    :converged => fail calls.invalid("This run has already converged.")
    :stopped => fail calls.invalid("This run has been stopped.")
  }
}

pub fn Run.label(self, today: time.Date) -> Label {
  // No figure, and no passing of time, can make a run look stopped or hide that it is.
  claim (result == :stopped) == (@stopped_at is not none)
  claim if @stopped_at is none { result == verdict.label(@readings, @details.target, today) }

  // The stage decides what's on the board, and the label which buttons the page offers.
  claim (result == :converged) == (@stage() == :converged)
  claim result.is_running() == (@stage() == :running)

  if @stopped_at is not none { return :stopped }
  verdict.label(@readings, @details.target, today)
}

// Counts from the last reading that set a new best, or from the start of a run that has none.
pub fn Run.days_without_best(self, today: time.Date) -> Int {
  claim if @readings.is_empty() {
    result == time.days_between(@details.started, today)
  } else {
    any at in 0..@readings.size {
      sets_new_best(@readings, at)
        and every later in at + 1..@readings.size { not sets_new_best(@readings, later) }
        and result == time.days_between(@readings[at].day, today)
    }
  }

  time.days_between(best(@readings)?.day else @details.started, today)
}

// Each day of silence adds a day to a run's count, so keeping quiet can't hide it from a leader.
pub proof fn silence_counts(run: Run, today: time.Date, later: time.Date) {
  claim run.days_without_best(later) - run.days_without_best(today)
    == time.days_between(today, later)
}

// Nor can entering figures hide it. Only a reading that beats all the others restarts the count.
pub proof fn only_progress_counts(run: Run, next: Run, added: Reading, today: time.Date) {
  require next.readings == run.readings + [added]

  claim next.days_without_best(today)
    == if every earlier in run.readings { added.error.value < earlier.error.value } {
      time.days_between(added.day, today)
    } else {
      run.days_without_best(today)
    }

  prove every i in 0..run.readings.size { next.readings[i] == run.readings[i] }
  prove best_position(next.readings)
    == if every earlier in run.readings { added.error.value < earlier.error.value } {
      some(run.readings.size)
    } else {
      best_position(run.readings)
    }
}

// Nor can marking restarts, which leaves the best where it was too.
pub proof fn marks_leave_the_best(run: Run, marked: Run, today: time.Date) {
  require marked.details == run.details and marked.readings.size == run.readings.size
  require every i in 0..run.readings.size {
    marked.readings[i].error == run.readings[i].error
      and marked.readings[i].day == run.readings[i].day
  }

  claim best_position(marked.readings) == best_position(run.readings)
  claim best(marked.readings)?.error == best(run.readings)?.error
  claim marked.days_without_best(today) == run.days_without_best(today)
}

// Whether all that a run is judged by is as it was, apart from new readings that have no mark.
pub fn Run.only_adds_to(self, earlier: Run) -> Bool {
  @stopped_at == earlier.stopped_at
    and @details.target == earlier.details.target
    and @details.started == earlier.details.started
    and @readings.size >= earlier.readings.size
    and @readings[..earlier.readings.size] == earlier.readings
    and @readings[earlier.readings.size..].all(added => added.restart is none)
}
