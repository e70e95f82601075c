// Proves that a colleague can't tell what has been said about stopping someone else's run, or
// whether anything has. Each proof makes a call, changes what was said, and makes the call again.
// Nothing runs this code. A new query about runs needs a proof of its own here.
import calls { Seen }
import server/backend { Now, Tx, User }
import server/private_rows { Private }
import ./archive
import ./board { Standing }
import ./requests { CaseStanding, Defense }
import ./review
import ./roles { Role }
import ./run { Remark }
import ./runs
import ./state { State }
import ./thread { Thread }
import ./access

// Something else that might have been said about a run, or nothing at all.
pub data Secret { run_id: Text, said: Private<Thread>? }

// This mustn't call `Run.party`, or a slip there would change the rule along with the code.
fn Secret.is_open_to(self, db: State, user_id: Str, rank: Int) -> Bool {
  rank >= Role.leader.rank() or db.runs.get(@run_id)?.owner_id == user_id
}

fn Secret.put_in(self, edit db: State) {
  match @said {
    some(said) => db.threads.put(@run_id, said)
    none => db.threads.remove(@run_id)
  }
}

type Outcome<T, E> = replied(T) | refused(E)

fn outcome<T, E>(call: fn() -> T fails E) -> Outcome<T, E> {
  :replied(call() catch refusal { return :refused(refusal) })
}

// ## Queries

fn is_hidden<T: Owned, E>(
  edit db: State,
  secret: Secret,
  user: User,
  ask: fn(State) -> T fails E,
) -> ProofOnly<Bool> fails nothing {
  if secret.is_open_to(db, user.id, user.role) { return proof_only(true) }
  before = outcome(() => ask(db))
  secret.put_in(edit db)
  after = outcome(() => ask(db))
  proof_only(identical(before, after))
}

pub fn board_hides(edit db: State, secret: Secret, user: User, now: Now) -> ProofOnly<Bool> {
  claim result

  is_hidden(edit db, secret, user, it => board.running(user, it, now))
}

pub fn my_runs_hides(edit db: State, secret: Secret, user: User, now: Now) -> ProofOnly<Bool> {
  claim result

  is_hidden(edit db, secret, user, it => board.mine(user, it, now))
}

pub fn run_hides(
  edit db: State,
  secret: Secret,
  user: User,
  now: Now,
  id: Text,
) -> ProofOnly<Bool> {
  claim result

  is_hidden(edit db, secret, user, it => board.one(user, it, now, id))
}

pub fn history_hides(edit db: State, secret: Secret, user: User, id: Text) -> ProofOnly<Bool> {
  claim result

  is_hidden(edit db, secret, user, it => board.history(user, it, id))
}

pub fn archive_hides(edit db: State, secret: Secret, user: User) -> ProofOnly<Bool> {
  claim result

  is_hidden(edit db, secret, user, it => archive.list(user, it))
}

pub fn case_hides(
  edit db: State,
  secret: Secret,
  user: User,
  now: Now,
  id: Text,
) -> ProofOnly<Bool> {
  claim result

  is_hidden(edit db, secret, user, it => requests.about(user, it, now, id))
}

pub fn to_answer_hides(edit db: State, secret: Secret, user: User, now: Now) -> ProofOnly<Bool> {
  claim result

  if secret.is_open_to(db, user.id, user.role) { return proof_only(true) }
  before = outcome(() => requests.to_answer(user, db, now))
  secret.put_in(edit db)
  after = outcome(() => requests.to_answer(user, db, now))

  // It goes through the same runs, and gets the same case for each.
  prove identical(access.running(db, user), access.running(old db, user))
  prove every (id, run) in access.running(db, user) {
    if requests.case_for(db, user, id, run, now) returns later
        and requests.case_for(old db, user, id, run, now) returns earlier {
      identical(later, earlier)
    }
  }

  proof_only(identical(before, after))
}

pub fn review_hides(edit db: State, secret: Secret, user: User, now: Now) -> ProofOnly<Bool> {
  claim result

  is_hidden(edit db, secret, user, it => review.queue(user, it, now))
}

// ## Mutations

// A colleague's call to one of the mutations that look at what's been said.
pub type Probe =
  | ask(Seen<CaseStanding>, Remark)
  | withdraw(Seen<CaseStanding>)
  | defend(Seen<CaseStanding>, Defense)
  | stop(Seen<Standing>, Remark)
  | delete(Text)

fn Probe.run_id(self) -> Str {
  match self {
    :ask(seen, _) | :withdraw(seen) | :defend(seen, _) => seen.value.run.id
    :stop(seen, _) => seen.value.id
    :delete(id) => id
  }
}

fn Probe.make(self, edit db: State, edit tx: Tx) {
  match self {
    :ask(seen, text) => requests.ask(edit db, edit tx, seen, text)
    :withdraw(seen) => requests.withdraw(edit db, edit tx, seen)
    :defend(seen, text) => requests.defend(edit db, edit tx, seen, text)
    :stop(seen, remark) => runs.stop(edit db, edit tx, seen, remark)
    :delete(id) => runs.delete(edit db, edit tx, id)
  }
}

// A colleague who probes that run is refused, and in the same words either way.
pub fn refusal_hides(
  edit db: State,
  said: Private<Thread>?,
  edit tx: Tx,
  probe: Probe,
) -> ProofOnly<Bool> fails nothing {
  claim result

  secret = Secret { run_id: probe.run_id(), said }
  if secret.is_open_to(db, tx.user_id, tx.role) { return proof_only(true) }
  before = outcome(() => probe.make(edit db, edit tx))
  secret.put_in(edit db)
  after = outcome(() => probe.make(edit db, edit tx))
  proof_only(before is :refused(_) and identical(before, after))
}
