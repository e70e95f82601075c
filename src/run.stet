// A calculation, as it's saved.
import time
import server/store
import ../share/figure { Figure }
import ../share/readings { Readings, best, has_converged }
import ../share/verdict { Label }

// A form shows the message that follows each `where`.
pub type Title = Text
  where not it.is_blank() and it.char_count() <= 80, "Name the run, in up to 80 characters."

pub type Caption = Text where it.char_count() <= 80, "Keep this to 80 characters."

// What the owner says about a run. `place` is where it's running, such as a cluster and a job id.
pub data Details {
  title: Title,
  method: Caption,
  place: Caption,
  target: Figure,
  started: time.Date,
}

pub data Run { owner_id: Text, details: Details, readings: Readings = [] }

pub type Stage = running | converged

pub data RunIndexes { stage: store.Index<Text>, owner: store.Index<Text> }

pub RunIndexes is store.Indexes<Text, Run> {
  fn add_keys(edit self, _id: Text, run: Run) {
    @stage.add(run.stage().name)
    @owner.add(run.owner_id)
  }
}

pub fn Run.stage(self) -> Stage {
  if has_converged(@readings, @details.target) { :converged } else { :running }
}

pub fn Run.label(self, today: time.Date) -> Label {
  verdict.label(@readings, @details.target, today)
}

// This counts up to today, and not to the latest reading, so silence doesn't stop the count. A run
// with no readings counts from its start.
pub fn Run.days_without_best(self, today: time.Date) -> Int {
  time.days_between(best(@readings)?.day else @details.started, today)
}
