// What the server saves, and the rules that it follows. Rows are held in memory, and each change is
// synced to a log on disk before the reply is sent.
import time
import server/members
import server/private_rows { Private }
import server/saved_state { Tx }
import server/store
import ../share/readings { Reading }
import ./lab_time
import ./roles { Role }
import ./run { Change, Event, Run, RunIndexes }
import ./thread { Act, Thread }

// A form shows the message that follows each `where`.
pub type UserName = Text
  where not it.is_blank() and it.char_count() <= 100, "Enter a name of up to 100 characters."

// Every member may see all of these rows, apart from the private ones.
pub type State {
  // By user id. Show these to others, and not email addresses.
  pub names: store.Table<Text, UserName> = store.Table(),
  pub departures: store.Table<Text, Moment> = store.Table(),  // when each disabled user left
  pub runs: store.Table<Text, Run, store.InMemory, RunIndexes> = store.Table(),  // by id
  pub history: store.Table<(Text, Text), Event> = store.Table(),  // by run, oldest first
  pub threads: store.Table<Text, Private<Thread>> = store.Table(),  // by run
}

pub State is store.Tables

pub fn State.add_event(edit self, edit tx: Tx, run_id: Str, take change: Change) {
  @history.insert((run_id, tx.new_id()), Event { at: tx.now, change })
}

// Whether nothing has been recorded about a run since it was added.
pub fn State.is_untouched(self, id: Str, run: Run) -> Bool {
  run.readings.is_empty() and @history.count_under(id) == 0 and not @threads.has(id)
}

pub const database = saved_state.Database<State>.new()

// Users sign in with an email address that they've shown is theirs. Their session is in a cookie.
pub const store_options: saved_state.Options = saved_state.Options {
  members: members.Options {
    token_transport: :cookie,
    names: :confirmed_emails,
    // So that an admin who leaves can be removed by another.
    top_role: Role.admin.rank(),
  },
}

pub State is saved_state.Stored {
  keeps_members = true
  keeps_jobs = true
  staff_role = Role.leader.rank()  // The lowest rank for an export that takes `Staff`.

  // This runs after every change, whichever mutation or job made it. If a rule is broken, nothing
  // is saved. Each `proved require` has `stet prove` show that no mutation breaks its rule,
  // which only works in this function and not in a helper.
  fn rules(before: State, after: State, edit tx: Tx) {
    // A new table won't compile until it's listed here, so that it isn't left without rules.
    State { names: _, departures: _, runs: _, history: _, threads: _ } = after

    // ## People
    tx.guard_rule(
      "only a leader can set someone else's name",
      roles.is_leader(tx.role)
        or after.names.all_changes(before.names, (member_id, _, _) => member_id == tx.user_id),
    )

    tx.guard_rule(
      "only a leader can say that someone has left",
      after.departures.all_changes(before.departures, (_, _, _) => roles.is_leader(tx.role)),
    )

    // ## Runs
    var kept = tx.keeps_rule(
      "only its owner can start, change or stop a run",
      changes_only_own_runs(before, after, tx.user_id),
    )
    proved require kept

    kept =
      tx.keeps_rule("a stopped run's readings don't change", spares_stopped_runs(before, after))
    proved require kept

    kept = tx.keeps_rule(
      "no change makes a run's dates impossible",
      keeps_dates_possible(before, after, lab_time.day_of(tx.now)),
    )
    proved require kept

    kept = tx.keeps_rule(
      "a reading that's sent twice in a row is saved once",
      adds_no_repeat(before, after),
    )
    proved require kept

    kept = tx.keeps_rule("a run that has a record isn't deleted", deletes_no_record(before, after))
    proved require kept

    // ## The history
    kept = tx.keeps_rule(
      "a change to a run's past shows in its history",
      records_changes_to_the_past(before, after),
    )
    proved require kept

    kept = tx.keeps_rule(
      "the history is never rewritten",
      after.history.all_old_rows(before.history, _ => false),
    )
    proved require kept

    kept = tx.keeps_rule(
      "only its owner adds to a run's history",
      adds_only_to_own_history(before, after, tx.user_id),
    )
    proved require kept

    // ## Requests
    kept =
      tx.keeps_rule("a request ends before the next is made", asks_one_at_a_time(before, after))
    proved require kept

    kept = tx.keeps_rule(
      "no request waits on a stopped run",
      stops_no_asked_run(before, after) and asks_about_no_stopped_run(before, after),
    )
    proved require kept

    kept = tx.keeps_rule(
      "a leader asks, the owner answers, and it stays said",
      speaks_in_turn(before, after, tx.user_id, tx.role),
    )
    proved require kept
  }
}

// ## What the rules about runs check

fn changes_only_own_runs(before: State, after: State, user_id: Str) -> Bool {
  after.runs.all_old_rows(before.runs, run => run.owner_id == user_id)
    and after.runs.all_new_values(before.runs, run => run.owner_id, id => id == user_id)
}

fn spares_stopped_runs(before: State, after: State) -> Bool {
  after.runs.all_changes(before.runs, (_, old_run, new_run) => {
    (some(earlier), some(later)) = (old_run, new_run) else return true
    earlier.stopped_at is none or later.readings == earlier.readings
  })
}

// A saved date is in the future if the server's clock has since been set back. So this judges only
// the dates that a change writes, or the others would keep the owner from mending any.
fn keeps_dates_possible(before: State, after: State, today: time.Date) -> Bool {
  after.runs.all_changes(before.runs, (_, old_run, new_run) => {
    adds_no_future_day(old_run, new_run, today)
      and (starts_first(new_run) or not starts_first(old_run))
  })
}

fn adds_no_future_day(old_run: Run?, new_run: Run?, today: time.Date) -> Bool {
  later = new_run else return true
  (later.details.started <= today or later.details.started == old_run?.details.started)
    and later.readings.all(reading => reading.day <= today or has_date_of(old_run, reading))
}

fn has_date_of(saved: Run?, reading: Reading) -> Bool {
  saved is some(run)
    and run.readings.any(
      it => it.id == reading.id and it.step == reading.step and it.day == reading.day
    )
}

// The dates of `Readings` never go back, so the first is the earliest.
fn starts_first(saved: Run?) -> Bool {
  run = saved else return true
  first = run.readings.first() else return true
  run.details.started <= first.day
}

// Only an added reading is judged, so a repeat may stay, or come of a correction or a removal.
fn adds_no_repeat(before: State, after: State) -> Bool {
  after.runs.all_changes(before.runs, (_, old_run, new_run) => {
    (some(earlier), some(later)) = (old_run, new_run) else return true
    latest = earlier.readings.last() else return true
    added = later.readings.get(earlier.readings.size) else return true
    added.step != latest.step or added.error != latest.error or added.day != latest.day
  })
}

// This mustn't call `is_untouched`, as `runs.delete` does, or one slip would change both.
fn deletes_no_record(before: State, after: State) -> Bool {
  after.runs.all_changes(before.runs, (id, old_run, new_run) => {
    (some(deleted), none) = (old_run, new_run) else return true
    deleted.readings.size == 0
      and before.history.count_under(id) == 0
      and before.threads.get(id) is none
  })
}

// ## What the rules about the history check

fn records_changes_to_the_past(before: State, after: State) -> Bool {
  after.runs.all_changes(before.runs, (id, old_run, new_run) => {
    (some(earlier), some(later)) = (old_run, new_run) else return true
    later.only_adds_to(earlier) or after.history.count_under(id) > before.history.count_under(id)
  })
}

fn adds_only_to_own_history(before: State, after: State, user_id: Str) -> Bool {
  after.history.all_changes(before.history, ((run_id, _), _, _) => {
    after.runs.get(run_id)?.owner_id == user_id
  })
}

// ## What the rules about requests check

fn asks_one_at_a_time(before: State, after: State) -> Bool {
  after.threads.all_changes(before.threads, (_, old_row, new_row) => {
    last_act(old_row) != :asked or last_act(new_row) != :asked
  })
}

fn stops_no_asked_run(before: State, after: State) -> Bool {
  after.runs.all_changes(before.runs, (id, old_run, new_run) => {
    is_stopped(old_run) or not is_stopped(new_run) or last_act(after.threads.get(id)) != :asked
  })
}

fn asks_about_no_stopped_run(before: State, after: State) -> Bool {
  after.threads.all_changes(before.threads, (id, _, new_row) => {
    last_act(new_row) != :asked or not is_stopped(after.runs.get(id))
  })
}

fn speaks_in_turn(before: State, after: State, user_id: Str, rank: Int) -> Bool {
  after.threads.all_changes(before.threads, (id, old_row, new_row) => {
    (some(stored), some(run)) = (new_row, after.runs.get(id)) else return false
    later = stored.read(private_rows.read_as(run.owner_id)) else return false
    party = run.party(user_id, rank)
    previous = old_row else return later.follows(Thread {}, user_id, party)
    earlier = previous.read(private_rows.read_as(previous.owner)) else return false
    later.follows(earlier, user_id, party)
  })
}

fn is_stopped(saved: Run?) -> Bool { saved is some(run) and run.stopped_at is not none }

// This reads the messages themselves, since the mutations go by `Thread.is_waiting`.
fn last_act(saved: Private<Thread>?) -> Act? {
  stored = try saved
  (try stored.read(private_rows.read_as(stored.owner))).messages.last()?.act
}
