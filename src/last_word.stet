// Where a run's request stands, which goes by the last thing that was said about it.
import time
import server/backend { User }
import ./access
import ./lab_time
import ./run { Run }
import ./state { State }

pub type Stance = asked | defended

// A request that's waiting, or the defense that answered one.
pub data LastWord {
  stance: Stance,
  text: Text,
  at: Moment,
  age: Int,         // in calendar days
  is_recent: Bool,  // less than 24 hours old
}

// Gives none to a colleague, whatever has been said.
pub fn about(db: State, user: User, id: Str, run: Run, now: Moment) -> LastWord? {
  if run.stage() is not :running { return none }
  said = try access.thread(db, user, id)
  latest = try said.messages.last()
  stance: Stance = match latest.act {
    :asked => :asked
    :defended => :defended
    :withdrew | :stopped => return none
  }

  age = time.days_between(lab_time.day_of(latest.at), lab_time.day_of(now))
  LastWord { stance, text: latest.text, at: latest.at, age, is_recent: now - latest.at < 24h }
}
