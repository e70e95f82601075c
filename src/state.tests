// These tests break each rule in `State.rules` on purpose. The mutations never do, so nothing else
// would notice if a rule were weakened or removed.
import ../share/readings { Restart }
import ../share/samples { daily, day }
import ./helpers { details }
import ./thread { Message }

fn run_of(owner_id: Str) -> Run { Run { owner_id, details: details("Ozone") } }

// Ann's run 1 has two readings, and her run 0 has none.
fn sample() -> State {
  var saved = State {}
  saved.runs.insert("0", run_of("ann"))
  saved.runs.insert("1", Run { ..run_of("ann"), readings: daily("5 4") })
  saved
}

// Returns the rule that `user_id` would break by making this edit to `before`.
fn broken_rule(before: State, user_id: Str, role: Int, make_edit: fn(edit State)) -> Text? {
  var after = copy before, tx = saved_state.fake_tx(user_id, day(0).start_of_day(), role)
  make_edit(edit after)
  saved_state.run_rules(before, after, edit tx)
  tx.broken_rule.map(rule => Text("{rule}"))
}

fn is_allowed(user_id: Str, role: Int = 0, make_edit: fn(edit State)) -> Bool {
  broken_rule(sample(), user_id, role, make_edit) is none
}

fn stop(edit current: State) {
  _ = current.runs.update("1", run => { run.stopped_at = Moment.epoch() })
  add_event(edit current, "first")
}

fn add_event(edit current: State, id: Str) {
  current.history.put(("1", id), Event { at: Moment.epoch(), change: :stopped("") })
}

fn set_thread(edit current: State, said: [(Str, Act)]) {
  messages =
    said.map(((author_id, act)) => Message { author_id, at: Moment.epoch(), act, text: "" })
  current.threads.put("1", Private("ann", Thread { messages }))
}

// ## People

test "only a leader can set someone else's name" {
  expect is_allowed("ann", current => current.names.put("ann", "Ann"))
  expect not is_allowed("bo", current => current.names.put("ann", "Ann"))
  expect is_allowed("bo", Role.leader.rank(), current => current.names.put("ann", "Ann"))
}

test "only a leader can say that someone has left" {
  expect is_allowed("kaisa", 1, current => current.departures.put("ann", Moment.epoch()))
  expect not is_allowed("ann", current => current.departures.put("ann", Moment.epoch()))
}

// ## Runs

test "only its owner can start, change or remove a run, whatever anyone's role" {
  role = each(0, 1, 5)
  expect is_allowed("ann", role, current => current.runs.put("2", run_of("ann")))
  expect is_allowed("ann", role, current => current.runs.remove("0"))
  expect not is_allowed("bo", role, current => current.runs.put("2", run_of("ann")))
  expect not is_allowed("bo", role, current => current.runs.remove("0"))
  expect not is_allowed(each("ann", "bo"), role, current => {
    _ = current.runs.update("1", run => { run.owner_id = "bo" })
  })
}

test "only its owner can mark a run stopped" {
  expect is_allowed("ann", current => stop(edit current))
  expect not is_allowed(each("bo", ""), each(0, 1, 5), current => stop(edit current))
}

test "a reading is dated between its run's start and today" {
  (ending, is_possible) = each((1, false), (0, true), (-13, true), (-14, false))
  changed = Run { ..run_of("ann"), readings: daily("5 4", ending) }
  expect is_allowed("ann", current => current.runs.put("2", changed)) == is_possible
}

test "no change makes a run's dates impossible" {
  (started, errors, ending): (Int, Str, Int) = each((1, "", 0), (-1, "5", 1), (0, "5 4", 0))
  added = Run {
    owner_id: "ann",
    details: details("Neon", started),
    readings: daily(errors, ending),
  }

  expect broken_rule(sample(), "ann", 0, current => current.runs.put("2", added))
    == "no change makes a run's dates impossible"
}

test "a date that's already in the future may stay, but doesn't let in another" {
  var saved = State {}
  saved.runs.insert("1", Run { ..run_of("ann"), readings: daily("5 4", ending: 2) })
  change = each("mend", "postpone", "add", "add a twin", "start later", "start after a reading")
  broken = broken_rule(saved, "ann", 0, current => {
    var run = current.runs.get("1") else panic("it was saved")
    match change {
      "mend" => run.readings[0].day = day(0)
      "postpone" => run.readings[1].day = day(3)
      "add" => run.readings.push(Reading { ..run.readings[1], step: 300 })
      "add a twin" => run.readings.push(Reading { ..run.readings[1], id: "2", restart: :continued })
      "start later" => run.details.started = day(1)
      else => {
        run.readings[0].day = day(-1)
        run.details.started = day(0)
      }
    }

    current.runs.put("1", run)
    add_event(edit current, "first")
  })

  expect broken
    == if change == "mend" { none } else { some("no change makes a run's dates impossible") }
}

test "the latest reading isn't added again, whatever its mark and note" {
  (restart, note) = (Restart.all[each(0..2)], each("", "Again"))
  repeating = broken_rule(sample(), "ann", 0, current => {
    _ = current.runs.update("1", run => {
      run.readings.push(Reading { ..run.readings[1], id: "2", note, restart })
    })

    add_event(edit current, "first")
  })

  expect repeating == "a reading that's sent twice in a row is saved once"
}

test "a run that has a record isn't deleted" {
  expect not is_allowed("ann", current => current.runs.remove("1"))

  var saved = State {}
  saved.runs.insert("1", run_of("ann"))
  match each("reading", "history", "request") {
    "reading" => saved.runs.put("1", Run { ..run_of("ann"), readings: daily("5") })
    "history" => add_event(edit saved, "first")
    else => set_thread(edit saved, [("kaisa", :asked), ("kaisa", :withdrew)])
  }

  expect broken_rule(saved, "ann", 0, current => current.runs.remove("1"))
    == "a run that has a record isn't deleted"
}

// ## The history

test "a change to a run's past shows in its history" {
  (change, is_recorded) = (each("stop", "target", "start", "correct", "remove"), each(true, false))
  expect is_recorded == is_allowed("ann", current => {
    _ = current.runs.update("1", run => match change {
      "stop" => run.stopped_at = Moment.epoch()
      "target" => run.details.target.value = 1.0
      "start" => run.details.started = day(-2)
      "correct" => run.readings = daily("6 4")
      else => run.readings = []
    })

    if is_recorded { add_event(edit current, "first") }
  })
}

test "a restart isn't recorded in secret" {
  (restart, is_recorded) = (Restart.all[each(0..2)], each(true, false))
  expect is_recorded == is_allowed("ann", current => {
    _ = current.runs.update("1", run => run.readings.push(Reading {
      ..run.readings[1],
      id: "2",
      step: 50,
      restart,
    }))

    if is_recorded { add_event(edit current, "first") }
  })
}

test "a run isn't resumed in secret" {
  var stopped = sample()
  stop(edit stopped)
  resuming = broken_rule(stopped, "ann", 0, current => {
    _ = current.runs.update("1", run => { run.stopped_at = none })
  })

  expect resuming == "a change to a run's past shows in its history"
}

test "a stopped run's readings and its history don't change" {
  var stopped = sample()
  stop(edit stopped)
  expect broken_rule(stopped, "ann", 5, current => current.history.remove(("1", "first")))
    == "the history is never rewritten"

  emptying = broken_rule(stopped, "ann", 5, current => {
    _ = current.runs.update("1", run => { run.readings = [] })
    add_event(edit current, "second")
  })

  expect emptying == "a stopped run's readings don't change"
}

test "nobody else can make a run's history say that it was stopped" {
  expect broken_rule(sample(), each("bo", ""), each(0, 1, 5), it => add_event(edit it, "first"))
    == "only its owner adds to a run's history"
}

// ## Requests

test "a request ends before the next is made" {
  var asked = sample()
  set_thread(edit asked, [("kaisa", :asked)])
  expect broken_rule(asked, "bo", 1, it => set_thread(edit it, [("kaisa", :asked), ("bo", :asked)]))
    == "a request ends before the next is made"
}

test "no request waits on a stopped run, whichever came first" {
  var asked = sample(), stopped = sample()
  set_thread(edit asked, [("kaisa", :asked)])
  stop(edit stopped)
  expect broken_rule(asked, "ann", 0, it => stop(edit it)) == "no request waits on a stopped run"
  expect broken_rule(stopped, "kaisa", 1, it => set_thread(edit it, [("kaisa", :asked)]))
    == "no request waits on a stopped run"

  answering = broken_rule(asked, "ann", 0, it => {
    stop(edit it)
    set_thread(edit it, [("kaisa", :asked), ("ann", :stopped)])
  })

  expect answering is none
}

test "only a leader asks, in their own name" {
  expect is_allowed("kaisa", 1, current => set_thread(edit current, [("kaisa", :asked)]))
  expect not is_allowed("kaisa", 0, current => set_thread(edit current, [("kaisa", :asked)]))
  expect not is_allowed("bo", 1, current => set_thread(edit current, [("kaisa", :asked)]))
}

test "a waiting request can only be answered by the owner or withdrawn by a leader" {
  var asked = sample()
  set_thread(edit asked, [("kaisa", :asked)])
  (author, act): (Str, Act) = (each("ann", "kaisa"), each(:asked, :withdrew, :defended, :stopped))
  broken =
    broken_rule(asked, author, 1, it => set_thread(edit it, [("kaisa", :asked), (author, act)]))
  expect (broken is none) == ((author, act) is ("kaisa", :withdrew) | ("ann", :defended | :stopped))

  expect broken_rule(asked, author, 1, it => it.threads.remove("1")) is not none
  expect broken_rule(asked, author, 1, it => set_thread(edit it, [("bo", :asked), (author, act)]))
    is not none
}
