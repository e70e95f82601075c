import sim
import tasks
import server/scenarios { kill, move_clock, start, wait }
import ../share/samples { day, figure }
import ./board
import ./helpers {
  correct_reading, details, invited, readings_of, remove_reading, resume_run, run_with, signed_in,
  steps_of, stop_run,
}
import ./main { play }
import ./runs

with scenarios

test "a reading is refused unless its step rises and its day is possible" {
  play(() => {
    aino = invited("aino")
    id = run_with(aino, "Ozone", "5 4", ending: -1)
    mistakes: [(Step, Int, Str)] = [
      (200, 0, "Steps must rise, unless you mark a restart. The reading before is at step 200."),
      (150, 0, "Steps must rise, unless you mark a restart. The reading before is at step 200."),
      (201, 1, "That day hasn't come yet."),
      (201, -2, "Dates can't go back. The reading before is from 2027-02-28."),
      (201, -15, "The run only started on 2027-02-15."),
    ]
    for (step, number, message) in mistakes {
      expect aino.send(Server.logbook.record(id, step, figure("3"), day(number))) fails e
        and e.message == message
    }

    aino.send(Server.logbook.record(id, 201, figure("3"), day(-1)))
    expect steps_of(aino, id) == [100, 200, 201]
  })
}

test "nobody else can record a reading, whatever their role" {
  play(() => {
    id = run_with(invited("aino"), "Ozone", "")
    for other in [invited("bo"), invited("kaisa", :leader), signed_in("admin")] {
      expect other.send(Server.logbook.record(id, 1, figure("3"))) fails e
        and e.message == "Only the run's owner can do that."
    }
  })
}

test "a run that reaches its target leaves the board, and takes no more readings" {
  play(() => {
    aino = invited("aino")
    id = run_with(aino, "Ozone", "5 9e-9")
    expect aino.send(Server.board.running()).is_empty()
    expect aino.send(Server.logbook.record(id, 300, figure("3"))) fails e
      and e.message == "This run has already converged."
  })
}

test "a run turns unwatched at midnight in Finland, and a reading brings it back" {
  play(() => {
    aino = invited("aino")
    id = run_with(aino, "Ozone", "5 4")
    wait(60h)  // It's now Wednesday, just after 23:00 there.
    expect aino.send(Server.board.one(id)).label == :improving
    wait(1h)
    expect aino.send(Server.board.one(id)).label == :unwatched
    aino.send(Server.logbook.record(id, 300, figure("4")))
    shown = aino.send(Server.board.one(id))
    expect (shown.label, shown.days_without_best, shown.readings[2].day) == (:improving, 3, day(3))
  })
}

// A scene is so long that `simulate` alone gives it only a dozen orders. Each seed adds more.
test "of several devices that send the same step at once, exactly one is heard" (_seed: sim.Seed) {
  play(() => {
    aino = invited("aino")
    id = run_with(aino, "Ozone", "5")
    replies = simulate(only: [], () => {
      tasks.map_index(4, i => aino.post_call(Server.logbook.record(id, 200, figure("{i + 1}"))))
    })

    expect replies.count(reply => reply.status() == 200) == 1
    expect replies.count(reply => reply.contains("The reading before is at step 200.")) == 3
    expect steps_of(aino, id) == [100, 200]
    winner = replies.find_where(reply => reply.status() == 200) else panic("one was heard")
    expect readings_of(aino, id)[1].error == figure("{winner + 1}")
  })
}

test "a stop that races a reading and a removal either beats both or is refused" (_seed: sim.Seed) {
  play(() => {
    aino = invited("aino")
    id = run_with(aino, "Ozone", "5 4")
    seen = aino.send(Server.board.one(id))
    replies = simulate(only: [], () => tasks.map_index(3, i => match i {
      0 => aino.post_call(Server.runs.stop(Seen.of(seen.standing)))
      1 => aino.post_call(Server.logbook.record(id, 300, figure("3")))
      else => aino.post_call(Server.logbook.remove(id, Seen.of(seen.readings[0])))
    }))

    statuses = replies.map(reply => reply.status())
    if aino.send(Server.board.one(id)).label is :stopped {
      expect statuses == [200, 400, 400] and steps_of(aino, id) == [100, 200]
    } else {
      expect statuses == [400, 200, 200] and steps_of(aino, id) == [200, 300]
      expect replies[0].text_at("code") == "changed_elsewhere"
    }
  })
}

test "a reading is saved once, through crashes, a repeat and a restart" {
  play(() => {
    aino = invited("aino")
    id = run_with(aino, "Ozone", "5")
    same_call = aino.with_header("idempotency-key", "second-reading")
    _ = simulate(() => same_call.post_call(Server.logbook.record(id, 200, figure("4"))))
    same_call.send(Server.logbook.record(id, 200, figure("4")))
    kill()
    start([])
    expect steps_of(aino, id) == [100, 200]
  })
}

test "a correction has to fit between its neighbors" {
  play(() => {
    aino = invited("aino")
    id = run_with(aino, "Ozone", "5 4 3", ending: -1)
    mistakes: [(Step, Int, Str)] = [
      (100, -2, "Steps must rise, unless you mark a restart. The reading before is at step 100."),
      (
        300,
        -2,
        "Steps must rise. The reading after is at step 300, and isn't marked as a restart.",
      ),
      (200, -4, "Dates can't go back. The reading before is from 2027-02-26."),
      (200, 0, "Dates can't go back. The reading after is from 2027-02-28."),
    ]
    for (step, number, message) in mistakes {
      expect correct_reading(aino, id, 1, (edit it) => {
        (it.step, it.day) = (step, day(number))
      }) fails e and e.message == message
    }

    correct_reading(aino, id, 1, (edit _) => {})
    expect aino.send(Server.board.history(id)).is_empty()
  })
}

test "a reading isn't changed by someone else, from a screen that's behind, or after a stop" {
  play(() => {
    (aino, admin) = (invited("aino"), signed_in("admin"))
    id = run_with(aino, "Ozone", "5")
    seen = copy readings_of(aino, id)[0]
    removing = Server.logbook.remove(id, Seen.of(seen))
    correcting =
      Server.logbook.correct(id, seen.id, Edit.of(seen, Reading { ..seen, error: figure("6") }))
    expect admin.send(removing) fails e and e.kind is :forbidden
    expect admin.send(correcting) fails e and e.kind is :forbidden

    correct_reading(aino, id, 0, (edit it) => { it.error = figure("7") })
    expect aino.send(removing) fails e and e.code == "changed_elsewhere"
    expect aino.send(correcting) fails e and e.code == "changed_elsewhere"

    stop_run(aino, id)
    expect aino.send(removing) fails e and e.message == "Resume this run to change its readings."
  })
}

test "a late change doesn't reach a reading that only looks like the one that was seen" {
  play(() => {
    aino = invited("aino")
    id = run_with(aino, "Ozone", "5")
    seen = copy readings_of(aino, id)[0]
    remove_reading(aino, id, 0)
    aino.send(Server.logbook.record(id, seen.step, seen.error))
    gone = "That reading has been changed or removed since you saw it."
    expect aino.send(Server.logbook.remove(id, Seen.of(seen))) fails e and e.message == gone
    change = Edit.of(seen, Reading { ..seen, step: 150 })
    expect aino.send(Server.logbook.correct(id, seen.id, change)) fails e and e.message == gone

    // Nor can a correction give the new reading the old one's id.
    twin = copy readings_of(aino, id)[0]
    expect aino.send(Server.logbook.correct(id, twin.id, Edit.of(twin, seen))) == twin
  })
}

test "two readings that were dated by a fast clock can be mended once it's put right" {
  play(() => {
    aino = invited("aino")
    id = run_with(aino, "Ozone", "5 4")
    move_clock(-48h)
    for at in 0..2 {
      correct_reading(aino, id, at, (edit it) => { it.day = day(-2) })
    }

    expect readings_of(aino, id).map(it => it.day) == [day(-2), day(-2)]
  })
}

// The run started on day -14, and its readings are from days -2 to 0.
test "however far the clock goes back, an owner can stop a run, mend it and go on" {
  play(() => {
    id = run_with(invited("aino"), "Ozone", "5 4 3")
    (today, is_removing) = (each(-1, -3, -400), each(false, true))
    move_clock(24h * today)
    aino = signed_in("aino")  // A long jump ends her session.
    stop_run(aino, id)
    resume_run(aino, id)

    moving_start = Edit.of(details("Ozone"), details("Ozone", started: today - 14))
    _ = aino.send(Server.runs.update(id, moving_start))
    for reading in readings_of(aino, id) {
      if reading.day <= day(today) { continue }
      if is_removing {
        aino.send(Server.logbook.remove(id, Seen.of(reading)))
      } else {
        mending = Edit.of(reading, Reading { ..reading, day: day(today) })
        _ = aino.send(Server.logbook.correct(id, reading.id, mending))
      }
    }

    aino.send(Server.logbook.record(id, 400, figure("2")))
    shown = aino.send(Server.board.one(id))
    expect (shown.readings.last()?.day, shown.days_without_best) == (day(today), 0)
  })
}

test "a run that's full says so" {
  readings =
    List.filled_by(1_000, i => Reading { id: "{i}", step: i, error: figure("1"), day: day(0) })
  full = Run { owner_id: "aino", details: details("Ozone"), readings }
  expect with_reading(full, Reading { ..readings[0], step: 5_000 }, day(0)) fails e
    and e.message.contains("at most 1,000 readings")
}
