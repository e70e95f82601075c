// What the whole lab can see of its runs.
import server/backend { User }
import ./access
import ./account
import ./run { Details }
import ./state { State }

pub data RunSummary { key id: Text, owner: Text, details: Details }

export query running(user: User, db: State) -> List<RunSummary> {
  access.runs(db, user).map(((id, run)) => RunSummary {
    id,
    owner: account.name_of(db, run.owner_id),
    details: run.details,
  })
}
