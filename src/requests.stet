// A leader asks an owner to stop or defend a run, and the owner answers.
import calls { Seen }
import server/backend { Now, Tx, User }
import server/jobs { Queue }
import server/private_rows { Private }
import ./access
import ./account
import ./age { Age }
import ./board { RunSummary, Standing }
import ./request_mail { RequestMails }
import ./roles { Role }
import ./run { Remark, Run }
import ./state { State }
import ./thread { Act, Message, Thread }

pub type Defense = Remark where not it.is_blank(), "Say why the run should go on."

pub data ShownMessage { author: Text, age: Age, act: Act, text: Text }

// A run and what's been said about it, for its owner or a leader.
pub data Case {
  run: RunSummary,
  messages: List<ShownMessage>,
  position: CaseStanding,  // Open tabs and scripts read this by its name, so that stays.
  may_ask: Bool,
  may_withdraw: Bool,
  may_answer: Bool,
}

// What someone saw of a case when they chose what to say.
pub data CaseStanding { run: Standing, message_count: Int }

fn CaseStanding.new(db: State, id: Str, run: Run, said: Thread) -> CaseStanding {
  CaseStanding { run: Standing(db, id, run), message_count: said.messages.size }
}

// Gives none to a colleague, whether or not anything has been asked.
export query about(user: User, db: State, now: Now, id: Text) -> Case? {
  case_for(db, user, id, access.run(db, user, id), now)
}

export query to_answer(user: User, db: State, now: Now) -> List<Case> {
  mine = access.running(db, user).filter(((_, run)) => access.is_owner(user, run))

  // The proof in privacy.stet can follow `case_for` through a `map`, but not a `filter_map`.
  cases = mine.map(((id, run)) => case_for(db, user, id, run, now))
  cases.filter_map(it => it).filter(it => it.may_answer)
}

pub fn case_for(db: State, user: User, id: Str, run: Run, now: Moment) -> Case? {
  claim (result is not none)
    == (db.runs.row(id) is some(saved)
      and (saved.owner_id == user.id or user.role >= Role.leader.rank()))
  claim if result is some(case) and identical(db.runs.row(id), some(run)) {
    case.run.id == id and case.run.is_true_to(db, user, now)
  }

  // Nobody who could answer or withdraw a request is shown that none is waiting, or the reverse.
  claim if result is some(case) and identical(db.runs.row(id), some(run)) {
    (case.run.last_word?.stance == :asked) == (case.may_answer or case.may_withdraw)
  }

  // Each message has its true age, so the last one has the same as its badge.
  claim if result is some(case) {
    access.thread(db, user, id) is some(saved)
      and case.messages.size == saved.messages.size
      and every i in 0..saved.messages.size {
        case.messages[i].age.is_true_to(saved.messages[i].at, now)
      }
  }

  said = try access.thread(db, user, id)
  (party, is_running) = (run.party(user.id, user.role), run.stage() is :running)
  Case {
    run: board.summary(db, user, id, run, now),
    messages: said.messages.map(it => ShownMessage {
      author: account.name_of(db, it.author_id),
      age: Age(it.at, now),
      act: it.act,
      text: it.text,
    }),
    position: CaseStanding(db, id, run, said),
    may_ask: is_running and said.allows(party, :asked) and not db.departures.has(run.owner_id),
    may_withdraw: is_running and said.allows(party, :withdrew),
    may_answer: is_running and said.allows(party, :defended),
  }
}

export mutation ask(edit db: State, edit tx: Tx, seen: Seen<CaseStanding>, text: Remark = "") {
  say(edit db, edit tx, seen, :asked, text)
}

export mutation withdraw(edit db: State, edit tx: Tx, seen: Seen<CaseStanding>) {
  say(edit db, edit tx, seen, :withdrew, "")
}

export mutation defend(edit db: State, edit tx: Tx, seen: Seen<CaseStanding>, text: Defense) {
  say(edit db, edit tx, seen, :defended, text)
}

fn say(edit db: State, edit tx: Tx, seen: Seen<CaseStanding>, act: Act, text: Remark) {
  id = seen.value.run.id
  (run, said) = access.thread_to_add_to(db, tx, id, act)
  run.check_running()
  if act is :asked {
    if said.is_waiting() { fail calls.invalid("Its owner has already been asked.") }
    if db.departures.has(run.owner_id) { fail calls.invalid("Its owner has left the lab.") }
  } else if not said.is_waiting() {
    fail calls.invalid("No request is waiting. It may have been answered or withdrawn.")
  }

  seen.check_unchanged(CaseStanding(db, id, run, said))
  db.threads.put(id, Private(run.owner_id, with_message(said, tx, act, text)))

  // If the mail has been held up until the request is over, it isn't sent.
  if act is :asked {
    RequestMails {}.add(edit tx, id, id)
  } else {
    RequestMails {}.remove_for(edit tx, id)
  }
}

// Stopping a run answers the request that's waiting, if there is one.
pub fn answer_by_stopping(edit db: State, edit tx: Tx, id: Str, remark: Remark) {
  (run, said) = access.thread_to_add_to(db, tx, id, :stopped)
  if said.is_waiting() {
    db.threads.put(id, Private(run.owner_id, with_message(said, tx, :stopped, remark)))
    RequestMails {}.remove_for(edit tx, id)
  }
}

fn with_message(said: Thread, tx: Tx, act: Act, text: Remark) -> Thread {
  Thread { messages: said.messages + [Message { author_id: tx.user_id, at: tx.now, act, text }] }
}
