// These tests break each rule in `State.rules` on purpose. The mutations never do, so nothing else
// would notice if a rule were weakened or removed.
import ../share/readings { daily, day }
import ./runs { details }

fn run_of(owner_id: Str) -> Run { Run { owner_id, details: details("Ozone") } }

// Returns whether the rules let `user_id` make this edit, starting from a State in which Ann has
// one run.
fn is_allowed(user_id: Str, role: Int = 0, make_edit: fn(edit State)) -> Bool {
  var before = State {}
  before.runs.insert("1", run_of("ann"))
  var after = copy before, tx = saved_state.fake_tx(user_id, day(0).start_of_day(), role)
  make_edit(edit after)
  saved_state.run_rules(before, after, edit tx)
  tx.broken_rule is none  // It's an Error, whose text() is the rule's message, or else its name.
}

test "only a leader can set someone else's name" {
  expect is_allowed("ann", current => current.names.put("ann", "Ann"))
  expect not is_allowed("bo", current => current.names.put("ann", "Ann"))
  expect is_allowed("bo", Role.leader.rank(), current => current.names.put("ann", "Ann"))
}

test "only its owner can start, change or remove a run, whatever anyone's role" {
  role = each(0, 1, 5)
  expect is_allowed("ann", role, current => current.runs.put("2", run_of("ann")))
  expect is_allowed("ann", role, current => current.runs.remove("1"))
  expect not is_allowed("bo", role, current => current.runs.put("2", run_of("ann")))
  expect not is_allowed("bo", role, current => current.runs.remove("1"))
  expect not is_allowed(each("ann", "bo"), role, current => current.runs.put("1", run_of("bo")))
}

test "a reading is dated between its run's start and today" {
  (ending, is_possible) = each((1, false), (0, true), (-13, true), (-14, false))
  changed = Run { ..run_of("ann"), readings: daily("5 4", ending) }
  expect is_allowed("ann", current => current.runs.put("1", changed)) == is_possible
}
