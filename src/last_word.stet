// Where a run's request stands, which goes by the last thing that was said about it.
import server/backend { User }
import server/private_rows
import ./access
import ./age { Age }
import ./roles { Role }
import ./run { Run }
import ./state { State }
import ./thread { Message }

pub type Stance = asked | defended

// A request that's waiting, or the defense that answered one.
pub data LastWord { stance: Stance, text: Text, age: Age }

// Whether `shown` is what this user should be told about a saved run. It reads the rows itself, so
// that a slip in access.stet can't change the rule along with the code.
pub spec fn is_true(shown: LastWord?, db: State, user: User, id: Str, now: Moment) -> Bool {
  (some(run), some(latest)) = (db.runs.row(id), last_saved(db, id)) else return shown is none
  may_see = run.owner_id == user.id or user.role >= Role.leader.rank()
  if not (may_see and run.stage() == :running and latest.act is :asked | :defended) {
    return shown is none
  }

  shown is some(word)
    and (word.stance == :asked) == (latest.act == :asked)
    and word.text == latest.text
    and word.age.is_true_to(latest.at, now)
}

spec fn last_saved(db: State, id: Str) -> Message? {
  stored = try db.threads.row(id)
  (try stored.read(private_rows.read_as(stored.owner))).messages.last()
}

// Gives none to a colleague, whatever has been said.
pub fn about(db: State, user: User, id: Str, run: Run, now: Moment) -> LastWord? {
  claim if identical(db.runs.row(id), some(run)) { is_true(result, db, user, id, now) }

  if run.stage() is not :running { return none }
  said = try access.thread(db, user, id)
  latest = try said.messages.last()
  stance: Stance = match latest.act {
    :asked => :asked
    :defended => :defended
    :withdrew | :stopped => return none
  }

  LastWord { stance, text: latest.text, age: Age(latest.at, now) }
}
