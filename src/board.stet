// The lab's runs. Every member sees the same of each, apart from where its request stands.
import time
import server/backend { Now, User }
import ../share/readings { Readings }
import ../share/verdict { Label }
import ./access
import ./account
import ./lab_time
import ./last_word { LastWord }
import ./run { Change, Details, Run }
import ./state { State }

// A run as it stands `today`.
pub data RunSummary {
  key id: Text,
  owner: Text,
  has_owner_left: Bool,
  is_mine: Bool,
  may_delete: Bool,
  details: Details,
  readings: Readings,
  today: time.Date,
  label: Label,
  days_without_best: Int,
  standing: Standing,
  last_word: LastWord?,
}

// Whether this shows the run that's saved under its id, as that stands `now` for this user.
pub spec fn RunSummary.is_true_to(self, db: State, user: User, now: Moment) -> Bool {
  db.runs.row(@id) is some(run)
    and @readings == run.readings
    and @details == run.details
    and @today == lab_time.day_of(now)
    and @label == run.label(@today)
    and @days_without_best == run.days_without_best(@today)
    and last_word.is_true(@last_word, db, user, @id, now)
}

// What someone saw when they decided about a run. It changes with each reading, correction, stop or
// new target, so a decision from a screen that's behind is refused.
pub data Standing { id: Text, reading_count: Int, event_count: Int }

pub fn Standing.new(db: State, id: Str, run: Run) -> Standing {
  Standing { id, reading_count: run.readings.size, event_count: db.history.count_under(id) }
}

export query today(_user: User, now: Now) -> time.Date { lab_time.day_of(now) }

// Gives them in the order that they were added.
export query running(user: User, db: State, now: Now) -> List<RunSummary> {
  claim succeeds and every shown in result { shown.is_true_to(db, user, now) }
  claim succeeds and every shown in result {
    shown.label.is_running() and access.belongs_on_board(db, shown.id)
  }

  claim succeeds and every id: Text {
    if access.belongs_on_board(db, id) {
      any shown in result { shown.id == id }
    }
  }

  access.running(db, user).map(((id, run)) => summary(db, user, id, run, now))
}

// The user's running calculations, and any that converged by a reading that's dated today.
// Otherwise a mistyped exponent in the daily round would make a run vanish from under their hands.
export query mine(user: User, db: State, now: Now) -> List<RunSummary> {
  claim succeeds and every shown in result { shown.is_true_to(db, user, now) }

  day = lab_time.day_of(now)
  current = access.own_runs(db, user).filter(((_, run)) => match run.stage() {
    :running => true
    :converged => run.readings.last()?.day == day
    :stopped => false
  })

  current.map(((id, run)) => summary(db, user, id, run, now))
}

export query one(user: User, db: State, now: Now, id: Text) -> RunSummary {
  claim succeeds == (db.runs.row(id) is not none)
  claim if succeeds { result.id == id and result.is_true_to(db, user, now) }

  summary(db, user, id, access.run(db, user, id), now)
}

pub data HistoryEntry { at: Moment, change: Change }

export query history(user: User, db: State, id: Text) -> List<HistoryEntry> {
  access.history(db, user, id).map(event => HistoryEntry { at: event.at, change: event.change })
}

pub fn summary(db: State, user: User, id: Str, run: Run, now: Moment) -> RunSummary {
  claim result.id == id
  claim if identical(db.runs.row(id), some(run)) { result.is_true_to(db, user, now) }

  day = lab_time.day_of(now)
  RunSummary {
    id,
    owner: account.name_of(db, run.owner_id),
    has_owner_left: db.departures.has(run.owner_id),
    is_mine: access.is_owner(user, run),
    may_delete: access.is_owner(user, run) and db.is_untouched(id, run),
    details: run.details,
    readings: run.readings,
    today: day,
    label: run.label(day),
    days_without_best: run.days_without_best(day),
    standing: Standing(db, id, run),
    last_word: last_word.about(db, user, id, run, now),
  }
}
