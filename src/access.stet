// Who may see and do what. Queries and mutations get their rows from these functions, and don't
// test the user themselves.
import calls
import server/backend { Tx, User }
import ./run { Event, Run, Stage }
import ./state { State }

// ## Runs
// Every member of the lab may read every run, but only its owner may change it.

pub fn running(db: State, _user: User) -> List<(Text, Run)> {
  db.runs.all_with_key(it => it.stage, Stage.running.name).to_list()
}

pub fn own_runs(db: State, user: User) -> List<(Text, Run)> {
  db.runs.all_with_key(it => it.owner, user.id).to_list()
}

pub fn run(db: State, _user: User, id: Str) -> Run { find_run(db, id) }

pub fn history(db: State, _user: User, id: Str) -> List<Event> {
  db.history.all().under(id).values()
}

pub fn is_owner(user: User, saved: Run) -> Bool { saved.owner_id == user.id }

pub fn own_run(db: State, tx: Tx, id: Str) -> Run {
  saved = find_run(db, id)
  if saved.owner_id != tx.user_id { fail calls.forbidden("Only the run's owner can do that.") }
  saved
}

fn find_run(db: State, id: Str) -> Run {
  db.runs.get(id) else fail calls.not_found("There's no such run. It may have been deleted.")
}
