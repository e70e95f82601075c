// Where a run's request stands, which goes by the last thing that was said about it.
import time
import server/backend { User }
import ./access
import ./lab_time
import ./run { Run }
import ./state { State }

pub type Stance = asked | defended

// A request that's waiting, or the defense that answered one. Its age is in calendar days.
pub data LastWord { stance: Stance, text: Text, age: Int }

// Gives none to a colleague, whatever has been said.
pub fn about(db: State, user: User, id: Str, run: Run, now: Moment) -> LastWord? {
  if run.stage() is not :running { return none }
  said = try access.thread(db, user, id)
  latest = try said.messages.last()
  stance: Stance = match latest.act {
    :asked => :asked
    :defended => :defended
    :withdrew | :stopped => return none
  }

  age = time.days_between(lab_time.day_of(latest.at), lab_time.day_of(now))
  LastWord { stance, text: latest.text, age }
}
