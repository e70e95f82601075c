// The server's rules for readings, which are in logbook.stet and logbook_rules.stet. The forms are
// tested in reading_form.tests and reading_editor.tests.
import sim
import tasks
import server/scenarios { TestClient, kill, move_clock, start, wait }
import ../share/samples { continued_run, day, figure, second_attempt_run }
import ../share/verdict { Label }
import ./board
import ./helpers {
  correct_reading, details, invited, outline, readings_of, remove_reading, resume_run, run_with,
  signed_in, steps_of, stop_run, total_and_label,
}
import ./main { play }
import ./runs

with scenarios

// ## Recording

test "a reading is refused unless its step rises and its day is possible" {
  play(() => {
    aino = invited("aino")
    id = run_with(aino, "Ozone", "5 4", ending: -1)
    mistakes: [(Step, Int, Str)] = [
      (200, 0, "Steps must rise, unless you mark a restart. The reading before is at step 200."),
      (150, 0, "Steps must rise, unless you mark a restart. The reading before is at step 200."),
      (201, 1, "That day hasn't come yet."),
      (201, -2, "Dates can't go back. The reading before is from 2027-02-28."),
      (201, -15, "The run only started on 2027-02-15."),
    ]
    for (step, number, message) in mistakes {
      expect aino.send(Server.logbook.record(id, step, figure("3"), day(number))) fails e
        and e.message == message
    }

    aino.send(Server.logbook.record(id, 201, figure("3"), day(-1)))
    expect steps_of(aino, id) == [100, 200, 201]
  })
}

test "nobody else can record a reading, whatever their role" {
  play(() => {
    id = run_with(invited("aino"), "Ozone", "")
    for other in [invited("bo"), invited("kaisa", :leader), signed_in("admin")] {
      expect other.send(Server.logbook.record(id, 1, figure("3"))) fails e
        and e.message == "Only the run's owner can do that."
    }
  })
}

test "a run that reaches its target leaves the board, and takes no more readings" {
  play(() => {
    aino = invited("aino")
    id = run_with(aino, "Ozone", "5 9e-9")
    expect aino.send(Server.board.running()).is_empty()
    expect aino.send(Server.logbook.record(id, 300, figure("3"))) fails e
      and e.message == "This run has already converged."
  })
}

test "a run that's full says so" {
  readings =
    List.filled_by(1_000, i => Reading { id: "{i}", step: i, error: figure("1"), day: day(0) })
  full = Run { owner_id: "aino", details: details("Ozone"), readings }
  expect with_reading(full, Reading { ..readings[0], step: 5_000 }, day(0)) fails e
    and e.message.contains("at most 1,000 readings")
}

test "a run turns unwatched at midnight in Finland, and a reading brings it back" {
  play(() => {
    aino = invited("aino")
    id = run_with(aino, "Ozone", "5 4")
    wait(60h)  // It's now Wednesday, just after 23:00 there.
    expect aino.send(Server.board.one(id)).label == :improving
    wait(1h)
    expect aino.send(Server.board.one(id)).label == :unwatched
    aino.send(Server.logbook.record(id, 300, figure("4")))
    shown = aino.send(Server.board.one(id))
    expect (shown.label, shown.days_without_best, shown.readings[2].day) == (:improving, 3, day(3))
  })
}

test "a reading is saved once, through crashes, a repeat and a restart" {
  play(() => {
    aino = invited("aino")
    id = run_with(aino, "Ozone", "5")
    same_call = aino.with_header("idempotency-key", "second-reading")
    _ = simulate(() => same_call.post_call(Server.logbook.record(id, 200, figure("4"))))
    same_call.send(Server.logbook.record(id, 200, figure("4")))
    kill()
    start([])
    expect steps_of(aino, id) == [100, 200]
  })
}

// ## Restarts

const too_large = "That would take the run's total past a trillion steps."

test "only a marked count may fall, and not to 0" {
  play(() => {
    (aino, restart) = (invited("aino"), Restart.all[each(0..2)])
    id = run_with(aino, "Ozone", second_attempt_run)
    expect aino.send(Server.logbook.record(id, 100, figure("1e-5"))) fails e
      and e.message
        == "Steps must rise, unless you mark a restart. The reading before is at step 400."
    expect aino.send(Server.logbook.record(id, 0, figure("1e-5"), restart: restart)) fails e
      and e.message == "After a restart, the step count must be at least 1."
    aino.send(Server.logbook.record(id, 1, figure("1e-5"), restart: restart))
    expect outline(aino, id) == "100 200 300 400 new_attempt:500 600 700 800 {restart.name}:801"
  })
}

test "a mark is refused on a first reading, from anyone but the owner, and on a stopped run" {
  play(() => {
    aino = invited("aino")
    (empty, id) = (run_with(aino, "Ozone", ""), run_with(aino, "Ozone", second_attempt_run))
    expect aino.send(Server.logbook.record(empty, 5, figure("1"), restart: :continued)) fails e
      and e.message == "A run's first reading can't be marked as a restart."
    expect correct_reading(aino, id, 0, (edit it) => { it.restart = :new_attempt }) fails e
      and e.message == "A run's first reading can't be marked as a restart."

    restarting = Server.logbook.record(id, 5, figure("1"), restart: :new_attempt)
    for other in [invited("bo"), invited("kaisa", :leader), signed_in("admin")] {
      expect other.send(restarting) fails e and e.kind is :forbidden
      expect correct_reading(other, id, 1, (edit it) => { it.restart = :continued }) fails e
        and e.kind is :forbidden
    }

    stop_run(aino, id)
    expect aino.send(restarting) fails e and e.message == "This run has been stopped."
    expect correct_reading(aino, id, 1, (edit it) => { it.restart = :continued }) fails e
      and e.message == "Resume this run to change its readings."
  })
}

test "no total passes a trillion, by a new reading or by a correction of any" {
  play(() => {
    aino = invited("aino")
    id = run_with(aino, "Ozone", "999999999999:5")
    expect aino.send(Server.logbook.record(id, 2, figure("4"), restart: :continued)) fails e
      and e.message == too_large
    aino.send(Server.logbook.record(id, 1, figure("4"), restart: :continued))
    expect outline(aino, id) == "999999999999 continued:1000000000000"
    expect aino.send(Server.logbook.record(id, 2, figure("4"))) fails e and e.message == too_large
    expect correct_reading(aino, id, 0, (edit it) => { it.step += 1 }) fails e
      and e.message == too_large

    // The marked reading's own total would fit, but not the last one's.
    other = run_with(aino, "Neon", "5 4 999999999901:3")
    expect correct_reading(aino, other, 1, (edit it) => { it.restart = :continued }) fails e
      and e.message == too_large
  })
}

// ## Repeats

const already_recorded = "That reading is already recorded."

// Its first three readings are from the last three days, and the restart is today's.
fn restarted_run(owner: TestClient) -> Text {
  run_with(owner, "Ozone", "1e-2 1e-3 4e-3 continued:40:2e-3")
}

test "a restart with another error, count or date is saved" {
  play(() => {
    aino = invited("aino")
    id = restarted_run(aino)
    (delay, step, error, total, label): (Duration, Int, Str, Int, Label) = each(
      (0s, 40, "2.1e-3", 380, :swinging),
      (0s, 41, "2e-3", 381, :stalled),
      (24h, 40, "2e-3", 380, :stalled),
    )
    wait(delay)
    aino.send(Server.logbook.record(id, step, figure(error), restart: :continued))
    expect total_and_label(aino, id) == (total, label)
  })
}

test "only the latest reading is compared" {
  play(() => {
    aino = invited("aino")
    id = restarted_run(aino)
    aino.send(Server.logbook.record(id, 50, figure("3e-3")))
    aino.send(Server.logbook.record(id, 40, figure("2e-3"), restart: :continued))
    expect total_and_label(aino, id) == (390, :swinging)
  })
}

test "a repeat is told why it's refused, even if the original converged the run" {
  play(() => {
    aino = invited("aino")
    (errors, step, error, restart, message): (Str, Int, Str, Restart?, Str) = each(
      ("5 4", 200, "4", some(:new_attempt), already_recorded),
      ("5 continued:40:1e-9", 40, "1e-9", some(:continued), already_recorded),
      ("5 continued:40:4", 40, "4", none, "Steps must rise, unless you mark a restart."),
    )
    id = run_with(aino, "Ozone", errors)
    expect aino.send(Server.logbook.record(id, step, figure(error), restart: restart)) fails e
      and e.message.starts_with(message)
  })
}

// ## Corrections and removals

test "a correction has to fit between its neighbors" {
  play(() => {
    aino = invited("aino")
    id = run_with(aino, "Ozone", "5 4 3", ending: -1)
    mistakes: [(Step, Int, Str)] = [
      (100, -2, "Steps must rise, unless you mark a restart. The reading before is at step 100."),
      (
        300,
        -2,
        "Steps must rise. The reading after is at step 300, and isn't marked as a restart.",
      ),
      (200, -4, "Dates can't go back. The reading before is from 2027-02-26."),
      (200, 0, "Dates can't go back. The reading after is from 2027-02-28."),
    ]
    for (step, number, message) in mistakes {
      expect correct_reading(aino, id, 1, (edit it) => {
        (it.step, it.day) = (step, day(number))
      }) fails e and e.message == message
    }

    correct_reading(aino, id, 1, (edit _) => {})
    expect aino.send(Server.board.history(id)).is_empty()
  })
}

test "totals follow a corrected count, and a reading with the same count is left alone" {
  play(() => {
    aino = invited("aino")
    id = run_with(aino, "Ozone", second_attempt_run)
    correct_reading(aino, id, 3, (edit it) => { it.step = 450 })
    expect outline(aino, id) == "100 200 300 450 new_attempt:550 650 750 850"
    correct_reading(aino, id, 5, (edit it) => { it.error = figure("5e-2") })
    expect readings_of(aino, id).filter(it => it.step == 200).map(it => it.error)
      == [figure("1e-5"), figure("5e-2")]
  })
}

test "a correction adds, changes or clears a mark, if the counts allow it" {
  play(() => {
    aino = invited("aino")
    id = run_with(aino, "Ozone", continued_run)
    expect correct_reading(aino, id, 3, (edit it) => { it.restart = none }) fails e
      and e.message.ends_with("The reading before is at step 300.")
    expect correct_reading(aino, id, 3, (edit it) => { it.step = 0 }) fails e
      and e.message == "After a restart, the step count must be at least 1."
    expect correct_reading(aino, id, 3, (edit it) => { it.step = 150 }) fails e
      and e.message.ends_with("The reading after is at step 150, and isn't marked as a restart.")

    correct_reading(aino, id, 3, (edit it) => { it.restart = :new_attempt })
    correct_reading(aino, id, 1, (edit it) => { it.restart = :continued })
    expect outline(aino, id) == "100 continued:300 400 new_attempt:450 550"
    correct_reading(aino, id, 1, (edit it) => { it.restart = none })
    expect outline(aino, id) == "100 200 300 new_attempt:350 450"
  })
}

test "a removed reading's mark passes on, and the history has each mark that changed" {
  play(() => {
    twice = "1e-3 new_attempt:50:1e-2 continued:20:2e-3"
    (errors, at, left, changes_next): (Str, Size, Str, Bool) = each(
      (second_attempt_run, 4, "100 200 300 400 new_attempt:600 700 800", true),
      (second_attempt_run, 3, "100 200 300 new_attempt:400 500 600 700", false),
      (twice, 1, "100 new_attempt:120", true),
      (twice, 0, "50 continued:70", true),
      (twice, 2, "100 new_attempt:150", false),
      ("5 continued:50:4 new_attempt:20:3", 1, "100 new_attempt:120", false),
      ("5 continued:50:4 continued:20:3", 1, "100 continued:120", false),
      (continued_run, 3, "100 200 300 continued:450", true),
    )
    aino = invited("aino")
    id = run_with(aino, "Ozone", errors)
    (before, entry_count) = (readings_of(aino, id), aino.send(Server.board.history(id)).size)
    remove_reading(aino, id, at)
    expect outline(aino, id) == left

    added = aino.send(Server.board.history(id))[entry_count..].map(it => it.change)
    expect added[0] == :removed(before[at]) and added.size == if changes_next { 2 } else { 1 }
    if changes_next {
      expect added[1] == :corrected(before[at + 1], readings_of(aino, id)[at])
    }
  })
}

// ## From a screen that's behind

test "a reading isn't changed by someone else, from a screen that's behind, or after a stop" {
  play(() => {
    (aino, admin) = (invited("aino"), signed_in("admin"))
    id = run_with(aino, "Ozone", "5")
    seen = copy readings_of(aino, id)[0]
    removing = Server.logbook.remove(id, Seen.of(seen))
    correcting =
      Server.logbook.correct(id, seen.id, Edit.of(seen, Reading { ..seen, error: figure("6") }))
    expect admin.send(removing) fails e and e.kind is :forbidden
    expect admin.send(correcting) fails e and e.kind is :forbidden

    correct_reading(aino, id, 0, (edit it) => { it.error = figure("7") })
    expect aino.send(removing) fails e and e.code == "changed_elsewhere"
    expect aino.send(correcting) fails e and e.code == "changed_elsewhere"

    stop_run(aino, id)
    expect aino.send(removing) fails e and e.message == "Resume this run to change its readings."
  })
}

test "a late change doesn't reach a reading that only looks like the one that was seen" {
  play(() => {
    aino = invited("aino")
    id = run_with(aino, "Ozone", "5")
    seen = copy readings_of(aino, id)[0]
    remove_reading(aino, id, 0)
    aino.send(Server.logbook.record(id, seen.step, seen.error))
    gone = "That reading has been changed or removed since you saw it."
    expect aino.send(Server.logbook.remove(id, Seen.of(seen))) fails e and e.message == gone
    change = Edit.of(seen, Reading { ..seen, step: 150 })
    expect aino.send(Server.logbook.correct(id, seen.id, change)) fails e and e.message == gone

    // Nor can a correction give the new reading the old one's id.
    twin = copy readings_of(aino, id)[0]
    expect aino.send(Server.logbook.correct(id, twin.id, Edit.of(twin, seen))) == twin
  })
}

// Its last three readings differ only in their ids. Recording can't do that, but correcting can.
fn run_with_twins(owner: TestClient) -> Text {
  id = run_with(owner, "Ozone", "5")
  for at in 1..=3 {
    owner.send(Server.logbook.record(id, 100, figure("6"), restart: :continued))
    correct_reading(owner, id, at, (edit it) => { it.error = figure("5") })
  }

  id
}

test "a stale screen doesn't reach a twin that has taken a reading's place and total" {
  play(() => {
    aino = invited("aino")
    id = run_with_twins(aino)
    seen = readings_of(aino, id)
    remove_reading(aino, id, 1)
    expect aino.send(Server.logbook.remove(id, Seen.of(seen[1]))) fails e and e.kind is :invalid
    late = Edit.of(seen[1], Reading { ..seen[1], step: 7 })
    expect aino.send(Server.logbook.correct(id, seen[1].id, late)) fails e and e.kind is :invalid

    // One that has only moved up is still found.
    moved = Reading { ..seen[2], step: 7 }
    _ = aino.send(Server.logbook.correct(id, moved.id, Edit.of(seen[2], moved)))
    expect readings_of(aino, id) == [seen[0], moved, seen[3]]
  })
}

// ## After the clock is set back

test "two readings that were dated by a fast clock can be mended once it's put right" {
  play(() => {
    aino = invited("aino")
    id = run_with(aino, "Ozone", "5 4")
    move_clock(-48h)
    for at in 0..2 {
      correct_reading(aino, id, at, (edit it) => { it.day = day(-2) })
    }

    expect readings_of(aino, id).map(it => it.day) == [day(-2), day(-2)]
  })
}

// The run started on day -14, and its readings are from days -2 to 0.
test "however far the clock goes back, an owner can stop a run, mend it and go on" {
  play(() => {
    id = run_with(invited("aino"), "Ozone", "5 4 3")
    (today, is_removing) = (each(-1, -3, -400), each(false, true))
    move_clock(24h * today)
    aino = signed_in("aino")  // A long jump ends her session.
    stop_run(aino, id)
    resume_run(aino, id)

    moving_start = Edit.of(details("Ozone"), details("Ozone", started: today - 14))
    _ = aino.send(Server.runs.update(id, moving_start))
    for reading in readings_of(aino, id) {
      if reading.day <= day(today) { continue }
      if is_removing {
        aino.send(Server.logbook.remove(id, Seen.of(reading)))
      } else {
        mending = Edit.of(reading, Reading { ..reading, day: day(today) })
        _ = aino.send(Server.logbook.correct(id, reading.id, mending))
      }
    }

    aino.send(Server.logbook.record(id, 400, figure("2")))
    shown = aino.send(Server.board.one(id))
    expect (shown.readings.last()?.day, shown.days_without_best) == (day(today), 0)
  })
}

// ## Races

// A scene is so long that `simulate` alone gives it only a dozen orders. Each seed adds more.
test "of several devices that send the same step at once, exactly one is heard" (_seed: sim.Seed) {
  play(() => {
    aino = invited("aino")
    id = run_with(aino, "Ozone", "5")
    replies = simulate(only: [], () => {
      tasks.map_index(4, i => aino.post_call(Server.logbook.record(id, 200, figure("{i + 1}"))))
    })

    expect replies.count(reply => reply.status() == 200) == 1
    expect replies.count(reply => reply.contains("The reading before is at step 200.")) == 3
    expect steps_of(aino, id) == [100, 200]
    winner = replies.find_where(reply => reply.status() == 200) else panic("one was heard")
    expect readings_of(aino, id)[1].error == figure("{winner + 1}")
  })
}

test "a stop that races a reading and a removal either beats both or is refused" (_seed: sim.Seed) {
  play(() => {
    aino = invited("aino")
    id = run_with(aino, "Ozone", "5 4")
    seen = aino.send(Server.board.one(id))
    replies = simulate(only: [], () => tasks.map_index(3, i => match i {
      0 => aino.post_call(Server.runs.stop(Seen.of(seen.standing)))
      1 => aino.post_call(Server.logbook.record(id, 300, figure("3")))
      else => aino.post_call(Server.logbook.remove(id, Seen.of(seen.readings[0])))
    }))

    statuses = replies.map(reply => reply.status())
    if aino.send(Server.board.one(id)).label is :stopped {
      expect statuses == [200, 400, 400] and steps_of(aino, id) == [100, 200]
    } else {
      expect statuses == [400, 200, 200] and steps_of(aino, id) == [200, 300]
      expect replies[0].text_at("code") == "changed_elsewhere"
    }
  })
}

test "of several devices that send one restart at once, exactly one is heard" (_seed: sim.Seed) {
  play(() => {
    aino = invited("aino")
    id = run_with(aino, "Ozone", "1e-2 1e-3 4e-3", ending: -1)
    restarting = Server.logbook.record(id, 40, figure("2e-3"), restart: :continued)
    replies = simulate(only: [], () => tasks.map_index(3, _ => aino.post_call(restarting)))
    expect replies.count(reply => reply.status() == 200) == 1
    expect replies.count(reply => reply.contains(already_recorded)) == 2
    expect total_and_label(aino, id) == (340, :improving)
  })
}

test "devices that remove and correct twins at once each reach their own, or none" (
  _seed: sim.Seed,
) {
  play(() => {
    aino = invited("aino")
    id = run_with_twins(aino)
    seen = readings_of(aino, id)
    moved = Reading { ..seen[2], step: 7 }
    replies = simulate(only: [], () => tasks.map_index(3, i => match i {
      0 => aino.post_call(Server.logbook.correct(id, moved.id, Edit.of(seen[2], moved)))
      else => aino.post_call(Server.logbook.remove(id, Seen.of(seen[1])))
    }))

    statuses = replies.map(reply => reply.status())
    expect statuses == [200, 200, 400] or statuses == [200, 400, 200]
    expect readings_of(aino, id) == [seen[0], moved, seen[3]]
  })
}
