// What the server saves, and the rules that it follows. Rows are held in memory, and each change is
// synced to a log on disk before the reply is sent.
import time
import server/members
import server/private_rows { Private }
import server/saved_state
import server/store
import ../share/readings { Reading }
import ./lab_time
import ./roles { Role }
import ./run { Change, Event, Run, RunIndexes }
import ./thread { Act, Thread }

// A form shows the message that follows each `where`.
pub type UserName = Text
  where not it.is_blank() and it.char_count() <= 100, "Enter a name of up to 100 characters."

// Every member may see all of these rows, apart from the private ones.
pub type State {
  // By user id. Show these to others, and not email addresses.
  pub names: store.Table<Text, UserName> = store.Table(),
  pub departures: store.Table<Text, Moment> = store.Table(),  // when each disabled user left
  pub runs: store.Table<Text, Run, store.InMemory, RunIndexes> = store.Table(),  // by id
  pub history: store.Table<(Text, Text), Event> = store.Table(),  // by run, oldest first
  pub threads: store.Table<Text, Private<Thread>> = store.Table(),  // by run
}

pub State is store.Tables

pub fn State.add_event(edit self, edit tx: saved_state.Tx, run_id: Str, take change: Change) {
  @history.insert((run_id, tx.new_id()), Event { at: tx.now, change })
}

// Whether nothing has been recorded about a run since it was added.
pub fn State.is_untouched(self, id: Str, run: Run) -> Bool {
  run.readings.is_empty() and @history.count_under(id) == 0 and not @threads.has(id)
}

pub const database = saved_state.Database<State>.new()

// Users sign in with an email address that they've shown is theirs. Their session is in a cookie.
pub const store_options: saved_state.Options = saved_state.Options {
  members: members.Options {
    token_transport: :cookie,
    names: :confirmed_emails,
    // So that an admin who leaves can be removed by another.
    top_role: Role.admin.rank(),
  },
}

pub State is saved_state.Stored {
  keeps_members = true
  keeps_jobs = true
  staff_role = Role.leader.rank()  // The lowest rank for an export that takes `Staff`.

  // This runs after every change, whichever mutation or job made it. If a rule is broken,
  // nothing is saved. Each `proved require` has `stet prove` show that no mutation breaks its rule.
  fn rules(before: State, after: State, edit tx: saved_state.Tx) {
    State { names, departures, runs, history, threads } = after

    only_own_name = names.all_changes(before.names, (member_id, _, _) => member_id == tx.user_id)
    tx.guard_rule(
      "only a leader can set someone else's name",
      only_own_name or roles.is_leader(tx.role),
    )

    by_leader = departures.all_changes(before.departures, (_, _, _) => roles.is_leader(tx.role))
    tx.guard_rule("only a leader can say that someone has left", by_leader)

    only_own_runs = runs.all_old_rows(before.runs, run => run.owner_id == tx.user_id)
      and runs.all_new_values(before.runs, run => run.owner_id, id => id == tx.user_id)
    kept_owners = tx.keeps_rule("only its owner can start, change or stop a run", only_own_runs)
    proved require kept_owners

    stay_frozen = runs.all_changes(before.runs, (_, old_run, new_run) => {
      (some(earlier), some(later)) = (old_run, new_run) else return true
      earlier.stopped_at is none or later.readings == earlier.readings
    })

    kept_frozen = tx.keeps_rule("a stopped run's readings don't change", stay_frozen)
    proved require kept_frozen

    are_recorded = runs.all_changes(before.runs, (id, old_run, new_run) => {
      (some(earlier), some(later)) = (old_run, new_run) else return true
      later.only_adds_to(earlier) or history.count_under(id) > before.history.count_under(id)
    })

    kept_recorded = tx.keeps_rule("a change to a run's past shows in its history", are_recorded)
    proved require kept_recorded

    // This mustn't call `is_untouched`, as `runs.delete` does, or one slip would change both.
    only_untouched_go = runs.all_changes(before.runs, (id, old_run, new_run) => {
      (some(deleted), none) = (old_run, new_run) else return true
      deleted.readings.size == 0
        and before.history.count_under(id) == 0
        and before.threads.get(id) is none
    })

    kept_records = tx.keeps_rule("a run that has a record isn't deleted", only_untouched_go)
    proved require kept_records

    history_is_fixed = history.all_old_rows(before.history, _ => false)
    kept_history = tx.keeps_rule("the history is never rewritten", history_is_fixed)
    proved require kept_history

    are_by_owner = history.all_changes(before.history, ((run_id, _), _, _) => {
      runs.get(run_id)?.owner_id == tx.user_id
    })

    kept_authors = tx.keeps_rule("only its owner adds to a run's history", are_by_owner)
    proved require kept_authors

    // These two read the messages themselves, since the mutations go by `Thread.is_waiting`.
    one_at_a_time = threads.all_changes(before.threads, (_, old_row, new_row) => {
      last_act(old_row) != :asked or last_act(new_row) != :asked
    })

    kept_single = tx.keeps_rule("a request ends before the next is made", one_at_a_time)
    proved require kept_single

    stops_answer = runs.all_changes(before.runs, (id, old_run, new_run) => {
      is_stopped(old_run) or not is_stopped(new_run) or last_act(threads.get(id)) != :asked
    })

    stopped_are_unasked = threads.all_changes(before.threads, (id, _, new_row) => {
      last_act(new_row) != :asked or not is_stopped(runs.get(id))
    })

    kept_answered =
      tx.keeps_rule("no request waits on a stopped run", stops_answer and stopped_are_unasked)
    proved require kept_answered

    are_in_turn = threads.all_changes(before.threads, (id, old_row, new_row) => {
      (some(stored), some(run)) = (new_row, runs.get(id)) else return false
      later = stored.read(private_rows.read_as(run.owner_id)) else return false
      party = run.party(tx.user_id, tx.role)
      previous = old_row else return later.follows(Thread {}, tx.user_id, party)
      earlier = previous.read(private_rows.read_as(previous.owner)) else return false
      later.follows(earlier, tx.user_id, party)
    })

    kept_turns = tx.keeps_rule("a leader asks, the owner answers, and it stays said", are_in_turn)
    proved require kept_turns

    // A saved date is in the future if the server's clock has since been set back. So this judges
    // only the dates that a change writes, or the others would keep the owner from mending any.
    today = lab_time.day_of(tx.now)
    stay_possible = runs.all_changes(before.runs, (_, old_run, new_run) => {
      adds_no_future_day(old_run, new_run, today)
        and (starts_first(new_run) or not starts_first(old_run))
    })

    kept_days = tx.keeps_rule("no change makes a run's dates impossible", stay_possible)
    proved require kept_days

    are_new = runs.all_changes(before.runs, (_, old_run, new_run) => {
      (some(earlier), some(later)) = (old_run, new_run) else return true
      adds_no_repeat(earlier, later)
    })

    kept_once = tx.keeps_rule("a reading that's sent twice in a row is saved once", are_new)
    proved require kept_once
  }
}

fn is_stopped(saved: Run?) -> Bool { saved is some(run) and run.stopped_at is not none }

fn last_act(saved: Private<Thread>?) -> Act? {
  stored = try saved
  (try stored.read(private_rows.read_as(stored.owner))).messages.last()?.act
}

fn adds_no_future_day(old_run: Run?, new_run: Run?, today: time.Date) -> Bool {
  later = new_run else return true
  (later.details.started <= today or later.details.started == old_run?.details.started)
    and later.readings.all(reading => reading.day <= today or has_date_of(old_run, reading))
}

fn has_date_of(saved: Run?, reading: Reading) -> Bool {
  saved is some(run)
    and run.readings.any(
      it => it.id == reading.id and it.step == reading.step and it.day == reading.day
    )
}

// Only an added reading is judged, so a repeat may stay, or come of a correction or a removal.
fn adds_no_repeat(earlier: Run, later: Run) -> Bool {
  latest = earlier.readings.last() else return true
  added = later.readings.get(earlier.readings.size) else return true
  added.step != latest.step or added.error != latest.error or added.day != latest.day
}

// The dates of `Readings` never go back, so the first is the earliest.
fn starts_first(saved: Run?) -> Bool {
  run = saved else return true
  first = run.readings.first() else return true
  run.details.started <= first.day
}
