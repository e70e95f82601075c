// Who may see and do what. Queries and mutations get their rows from these functions, and don't
// test the user themselves.
import server/backend { User }
import ./run { Run }
import ./state { State }

// Every member of the lab may read every run.
pub fn runs(db: State, _user: User) -> List<(Text, Run)> { db.runs.all().to_list() }
