// Who may see and do what. Queries and mutations get their rows from these functions, and don't
// test the user themselves.
import calls
import server/backend { Tx, User }
import server/private_rows
import ./roles
import ./run { Event, Party, Run, Stage }
import ./state { State }
import ./thread { Act, Thread }

// ## Runs
// Every member of the lab may read every run, but only its owner may change it.

// The board and the leaders' list are proved against this, so keep it apart from `is_on_board`.
pub spec fn belongs_on_board(db: State, id: Str) -> Bool {
  db.runs.row(id) is some(saved)
    and saved.stage() == :running
    and db.departures.row(saved.owner_id) is none
}

pub fn running(db: State, _user: User) -> List<(Text, Run)> {
  claim every (id, saved) in result {
    belongs_on_board(db, id) and identical(db.runs.row(id), some(saved))
  }

  claim every id: Text {
    if belongs_on_board(db, id) {
      any (listed, _) in result { listed == id }
    }
  }

  unfinished = db.runs.all_with_key(it => it.stage, Stage.running.name).to_list()
  unfinished.filter(((_, saved)) => is_on_board(db, saved))
}

pub fn past(db: State, _user: User) -> List<(Text, Run)> {
  db.runs.all().to_list().filter(((_, saved)) => not is_on_board(db, saved))
}

// Nobody can stop the runs of someone who has left, so they would head the leaders' list for ever.
pub fn is_on_board(db: State, saved: Run) -> Bool {
  saved.stage() is :running and not db.departures.has(saved.owner_id)
}

pub fn own_runs(db: State, user: User) -> List<(Text, Run)> {
  db.runs.all_with_key(it => it.owner, user.id).to_list()
}

pub fn run(db: State, _user: User, id: Str) -> Run { find_run(db, id) }

pub fn history(db: State, _user: User, id: Str) -> List<Event> {
  db.history.all().under(id).values()
}

pub fn is_owner(user: User, saved: Run) -> Bool { saved.owner_id == user.id }

pub fn own_run(db: State, tx: Tx, id: Str) -> Run {
  saved = find_run(db, id)
  if saved.owner_id != tx.user_id { fail calls.forbidden("Only the run's owner can do that.") }
  saved
}

fn find_run(db: State, id: Str) -> Run {
  db.runs.get(id) else fail calls.not_found("There's no such run. It may have been deleted.")
}

// ## Requests
// What's said about stopping a run is between its owner and the leaders.

pub fn check_leader(user: User) {
  if not roles.is_leader(user.role) { fail calls.forbidden("This is only for group leaders.") }
}

pub fn thread(db: State, user: User, id: Str) -> Thread? {
  claim if result is not none {
    db.runs.row(id)?.owner_id == user.id or user.role >= roles.Role.leader.rank()
  }

  if (try db.runs.get(id)).party(user.id, user.role) is :colleague { return none }
  open_thread(db, id)
}

// Returns a run and its thread, if `act` is for this caller to do.
pub fn thread_to_add_to(db: State, tx: Tx, id: Str, act: Act) -> (Run, Thread) {
  claim if succeeds {
    db.runs.row(id)?.owner_id == tx.user_id or tx.role >= roles.Role.leader.rank()
  }

  saved = find_run(db, id)
  if refusal(saved.party(tx.user_id, tx.role), act) is some(reason) { fail calls.forbidden(reason) }
  (saved, open_thread(db, id))
}

table refusal(party: Party, act: Act) -> Str? {
  :leader    | :asked or :withdrew   => none
  :owner     | :asked or :withdrew   => "You can't make or withdraw a request about your own run."
  :colleague | :asked or :withdrew   => "Only a group leader can do that."
  :owner     | :defended or :stopped => none
  _          | :defended or :stopped => "Only the run's owner can answer for it."
}

fn open_thread(db: State, id: Str) -> Thread {
  stored = db.threads.get(id) else return Thread {}
  stored.read(private_rows.read_as(stored.owner)) else panic("a row's owner can read it")
}
