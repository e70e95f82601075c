// The runs that have left the board.
import fields
import time
import server/backend { User }
import ../share/figure { Figure }
import ../share/readings { best }
import ./access
import ./account
import ./lab_time
import ./run { Run }
import ./state { State }

pub type Ending = converged | stopped | owner_left

pub data PastRun {
  id: Text,
  title: Text,
  method: Text,
  owner: Text,
  ending: Ending,
  best: Figure?,
  days: Int,
  last_day: time.Date,
}

pub PastRun is fields.Fields

export query list(user: User, db: State) -> List<PastRun> {
  // No run is on both the board and this list, and none is missing from both.
  claim succeeds and every past in result { not access.belongs_on_board(db, past.id) }
  claim succeeds and every id: Text {
    if db.runs.row(id) is not none and not access.belongs_on_board(db, id) {
      any past in result { past.id == id }
    }
  }

  access.past(db, user).map(((id, run)) => PastRun {
    id,
    title: run.details.title,
    method: run.details.method,
    owner: account.name_of(db, run.owner_id),
    ending: match run.stage() {
      :converged => :converged
      :stopped => :stopped
      :running => :owner_left
    },
    best: best(run.readings)?.error,
    days: time.days_between(run.details.started, last_day(run)),
    last_day: last_day(run),
  })
}

fn last_day(run: Run) -> time.Date {
  if run.stopped_at is some(moment) { return lab_time.day_of(moment) }
  run.readings.last()?.day else run.details.started
}
