import sim
import tasks
import test_tabs { css }
import server/scenarios { kill, move_clock, start, wait }
import ../share/samples { day, figure }
import ./board
import ./helpers {
  correct_reading, details, enter, invited, readings_of, remove_reading, resume_run, run_with,
  signed_in, steps_of, stop_run,
}
import ./main { play }
import ./runs

with scenarios

test "a reading is refused unless its step rises and its day is possible" {
  play(() => {
    aino = invited("aino")
    id = run_with(aino, "Ozone", "5 4", ending: -1)
    mistakes: [(Step, Int, Str)] = [
      (200, 0, "Steps must rise, unless you mark a restart. The reading before is at step 200."),
      (150, 0, "Steps must rise, unless you mark a restart. The reading before is at step 200."),
      (201, 1, "That day hasn't come yet."),
      (201, -2, "Dates can't go back. The reading before is from 2027-02-28."),
      (201, -15, "The run only started on 2027-02-15."),
    ]
    for (step, number, message) in mistakes {
      expect aino.send(Server.logbook.record(id, step, figure("3"), day(number))) fails e
        and e.message == message
    }

    aino.send(Server.logbook.record(id, 201, figure("3"), day(-1)))
    expect steps_of(aino, id) == [100, 200, 201]
  })
}

test "nobody else can record a reading, whatever their role" {
  play(() => {
    id = run_with(invited("aino"), "Ozone", "")
    for other in [invited("bo"), invited("kaisa", :leader), signed_in("admin")] {
      expect other.send(Server.logbook.record(id, 1, figure("3"))) fails e
        and e.message == "Only the run's owner can do that."
    }
  })
}

test "a run that reaches its target leaves the board, and takes no more readings" {
  play(() => {
    aino = invited("aino")
    id = run_with(aino, "Ozone", "5 9e-9")
    expect aino.send(Server.board.running()).is_empty()
    expect aino.send(Server.logbook.record(id, 300, figure("3"))) fails e
      and e.message == "This run has already converged."
  })
}

test "a run turns unwatched at midnight in Finland, and a reading brings it back" {
  play(() => {
    aino = invited("aino")
    id = run_with(aino, "Ozone", "5 4")
    wait(60h)  // It's now Wednesday, just after 23:00 there.
    expect aino.send(Server.board.one(id)).label == :improving
    wait(1h)
    expect aino.send(Server.board.one(id)).label == :unwatched
    aino.send(Server.logbook.record(id, 300, figure("4")))
    shown = aino.send(Server.board.one(id))
    expect (shown.label, shown.days_without_best, shown.readings[2].day) == (:improving, 3, day(3))
  })
}

// A scene is so long that `simulate` alone gives it only a dozen orders. Each seed adds more.
test "of several devices that send the same step at once, exactly one is heard" (_seed: sim.Seed) {
  play(() => {
    aino = invited("aino")
    id = run_with(aino, "Ozone", "5")
    replies = simulate(only: [], () => {
      tasks.map_index(4, i => aino.post_call(Server.logbook.record(id, 200, figure("{i + 1}"))))
    })

    expect replies.count(reply => reply.status() == 200) == 1
    expect replies.count(reply => reply.contains("The reading before is at step 200.")) == 3
    expect steps_of(aino, id) == [100, 200]
    winner = replies.find_where(reply => reply.status() == 200) else panic("one was heard")
    expect readings_of(aino, id)[1].error == figure("{winner + 1}")
  })
}

test "a stop that races a reading and a removal either beats both or is refused" (_seed: sim.Seed) {
  play(() => {
    aino = invited("aino")
    id = run_with(aino, "Ozone", "5 4")
    seen = aino.send(Server.board.one(id))
    replies = simulate(only: [], () => tasks.map_index(3, i => match i {
      0 => aino.post_call(Server.runs.stop(Seen.of(seen.standing)))
      1 => aino.post_call(Server.logbook.record(id, 300, figure("3")))
      else => aino.post_call(Server.logbook.remove(id, Seen.of(seen.readings[0])))
    }))

    statuses = replies.map(reply => reply.status())
    if aino.send(Server.board.one(id)).label is :stopped {
      expect statuses == [200, 400, 400] and steps_of(aino, id) == [100, 200]
    } else {
      expect statuses == [400, 200, 200] and steps_of(aino, id) == [200, 300]
      expect replies[0].text_at("code") == "changed_elsewhere"
    }
  })
}

test "a reading is saved once, through crashes, a repeat and a restart" {
  play(() => {
    aino = invited("aino")
    id = run_with(aino, "Ozone", "5")
    same_call = aino.with_header("idempotency-key", "second-reading")
    _ = simulate(() => same_call.post_call(Server.logbook.record(id, 200, figure("4"))))
    same_call.send(Server.logbook.record(id, 200, figure("4")))
    kill()
    start([])
    expect steps_of(aino, id) == [100, 200]
  })
}

test "a correction has to fit between its neighbors" {
  play(() => {
    aino = invited("aino")
    id = run_with(aino, "Ozone", "5 4 3", ending: -1)
    mistakes: [(Step, Int, Str)] = [
      (100, -2, "Steps must rise, unless you mark a restart. The reading before is at step 100."),
      (
        300,
        -2,
        "Steps must rise. The reading after is at step 300, and isn't marked as a restart.",
      ),
      (200, -4, "Dates can't go back. The reading before is from 2027-02-26."),
      (200, 0, "Dates can't go back. The reading after is from 2027-02-28."),
    ]
    for (step, number, message) in mistakes {
      expect correct_reading(aino, id, 1, (edit it) => {
        (it.step, it.day) = (step, day(number))
      }) fails e and e.message == message
    }

    correct_reading(aino, id, 1, (edit _) => {})
    expect aino.send(Server.board.history(id)).is_empty()
  })
}

test "a reading isn't changed by someone else, from a screen that's behind, or after a stop" {
  play(() => {
    (aino, admin) = (invited("aino"), signed_in("admin"))
    id = run_with(aino, "Ozone", "5")
    seen = copy readings_of(aino, id)[0]
    removing = Server.logbook.remove(id, Seen.of(seen))
    correcting =
      Server.logbook.correct(id, seen.id, Edit.of(seen, Reading { ..seen, error: figure("6") }))
    expect admin.send(removing) fails e and e.kind is :forbidden
    expect admin.send(correcting) fails e and e.kind is :forbidden

    correct_reading(aino, id, 0, (edit it) => { it.error = figure("7") })
    expect aino.send(removing) fails e and e.code == "changed_elsewhere"
    expect aino.send(correcting) fails e and e.code == "changed_elsewhere"

    stop_run(aino, id)
    expect aino.send(removing) fails e and e.message == "Resume this run to change its readings."
  })
}

test "a late change doesn't reach a reading that only looks like the one that was seen" {
  play(() => {
    aino = invited("aino")
    id = run_with(aino, "Ozone", "5")
    seen = copy readings_of(aino, id)[0]
    remove_reading(aino, id, 0)
    aino.send(Server.logbook.record(id, seen.step, seen.error))
    gone = "That reading has been changed or removed since you saw it."
    expect aino.send(Server.logbook.remove(id, Seen.of(seen))) fails e and e.message == gone
    change = Edit.of(seen, Reading { ..seen, step: 150 })
    expect aino.send(Server.logbook.correct(id, seen.id, change)) fails e and e.message == gone

    // Nor can a correction give the new reading the old one's id.
    twin = copy readings_of(aino, id)[0]
    expect aino.send(Server.logbook.correct(id, twin.id, Edit.of(twin, seen))) == twin
  })
}

test "two readings that were dated by a fast clock can be mended once it's put right" {
  play(() => {
    aino = invited("aino")
    id = run_with(aino, "Ozone", "5 4")
    move_clock(-48h)
    for at in 0..2 {
      correct_reading(aino, id, at, (edit it) => { it.day = day(-2) })
    }

    expect readings_of(aino, id).map(it => it.day) == [day(-2), day(-2)]
  })
}

// The run started on day -14, and its readings are from days -2 to 0.
test "however far the clock goes back, an owner can stop a run, mend it and go on" {
  play(() => {
    id = run_with(invited("aino"), "Ozone", "5 4 3")
    (today, is_removing) = (each(-1, -3, -400), each(false, true))
    move_clock(24h * today)
    aino = signed_in("aino")  // A long jump ends her session.
    stop_run(aino, id)
    resume_run(aino, id)

    moving_start = Edit.of(details("Ozone"), details("Ozone", started: today - 14))
    _ = aino.send(Server.runs.update(id, moving_start))
    for reading in readings_of(aino, id) {
      if reading.day <= day(today) { continue }
      if is_removing {
        aino.send(Server.logbook.remove(id, Seen.of(reading)))
      } else {
        mending = Edit.of(reading, Reading { ..reading, day: day(today) })
        _ = aino.send(Server.logbook.correct(id, reading.id, mending))
      }
    }

    aino.send(Server.logbook.record(id, 400, figure("2")))
    shown = aino.send(Server.board.one(id))
    expect (shown.readings.last()?.day, shown.days_without_best) == (day(today), 0)
  })
}

test "a run that's full says so" {
  readings =
    List.filled_by(1_000, i => Reading { id: "{i}", step: i, error: figure("1"), day: day(0) })
  full = Run { owner_id: "aino", details: details("Ozone"), readings }
  expect with_reading(full, Reading { ..readings[0], step: 5_000 }, day(0)) fails e
    and e.message.contains("at most 1,000 readings")
}

// ## Through the page

test "a researcher sees what a reading will do, and then records it" with test_tabs {
  play(() => {
    aino = invited("aino")
    _ = (
      run_with(aino, "Ozone", "1e-4 3e-4 2e-4", ending: -1),
      run_with(invited("bo"), "Neon", "5"),
    )
    tab = aino.open_tab("/mine")
    expect tab.texts(css(".run-card h2")) == ["Ozone"]
      and tab.is_visible("1 run needs today's reading")
    enter(tab, "400", "0,00009")
    expect tab.is_visible("9×10⁻⁵ sets a new best. The run will be improving.")
    enter(tab, "400", "0.25D-03")
    expect tab.is_visible("2.5×10⁻⁴ sets no new low. The run will be swinging.")
    tab.click("Record")
    expect tab.texts(css(".label-badge")) == ["Swinging"] and tab.value("Error") == ""
    expect tab.is_visible("Today's reading is in") and tab.is_visible("Nothing more to enter today")
  })
}

test "the preview knows a tie and the target, and starts afresh after a save" with test_tabs {
  play(() => {
    aino = invited("aino")
    _ = run_with(aino, "Ozone", "5 4", ending: -5)
    tab = aino.open_tab("/mine")
    expect tab.attribute("Step count", "placeholder") == "over 200"
    enter(tab, "300", "4")
    tab.click("Add a note or an earlier date")
    tab.type("Date, if not today", "2027-02-26")
    if each(false, true) { tab.reload() }
    expect tab.is_visible("4 sets no new low. The run will be unwatched.")
    tab.click("Record")
    expect not tab.screen().contains("The run will be")

    enter(tab, "400", "1e-8")
    expect tab.is_visible("1×10⁻⁸ sets a new best. The run will be improving.")
    enter(tab, "400", "9.9e-9")
    expect tab.is_visible("9.9×10⁻⁹ sets a new best. The run will be converged.")
  })
}

test "only the runs with no reading today are counted as due" with test_tabs {
  play(() => {
    aino = invited("aino")
    _ = (run_with(aino, "Ozone", "5"), run_with(aino, "Neon", "5", -1), run_with(aino, "Argon", ""))
    expect aino.open_tab("/mine").is_visible("2 runs need today's reading")
  })
}

test "a step that doesn't rise is explained at its field, and the typing stays" with test_tabs {
  play(() => {
    aino = invited("aino")
    id = run_with(aino, "Ozone", "5", ending: -4)
    tab = aino.open_tab("/mine")
    enter(tab, "100", "4")
    tab.click("Add a note or an earlier date")
    tab.type("Note", "More damping")
    tab.type("Date, if not today", "2027-02-26")
    expect tab.is_visible("4 sets a new best. The run will be unwatched.")
    tab.type("Date, if not today", "2027-02-28")
    tab.click("Record")
    expect tab.texts(css(".field-error"))
      == ["Steps must rise, unless you mark a restart. The reading before is at step 100."]
    tab.type("Step count", "101")
    tab.click("Record")
    saved = copy readings_of(aino, id)[1]
    expect saved
      == Reading { id: saved.id, step: 101, error: figure("4"), day: day(-1), note: "More damping" }
    expect tab.is_visible("Today's reading is due")
  })
}

test "a reading is recorded once, whatever the network does" with test_tabs {
  play(() => {
    aino = invited("aino")
    id = run_with(aino, "Ozone", "5")
    tab = aino.open_tab("/mine")
    enter(tab, "200", "4")
    tab.set_network(each(:lost_request(1), :lost_reply(1), :repeat(5s)))
    tab.click("Record")
    wait(45s)
    expect steps_of(aino, id) == [100, 200]
    expect tab.value("Error") == "" and tab.count(css(".field-error")) == 0
  })
}

test "a run that converges stays among its owner's for the rest of that day" with test_tabs {
  play(() => {
    aino = invited("aino")
    _ = (run_with(aino, "Ozone", "5"), run_with(aino, "Neon", "1e-9", ending: -1))
    tab = aino.open_tab("/mine")
    enter(tab, "200", "9e-9")
    tab.click("Record")
    expect tab.texts(css(".run-card h2")) == ["Ozone"]
    expect tab.is_visible("It has reached its target.") and not tab.is_visible("Record")
  })
}

test "mending a mistyped exponent puts the run back, and shows in its history" with test_tabs {
  play(() => {
    aino = invited("aino")
    id = run_with(aino, "Ozone", "1e-3 2e-3 3e-3 4e-13")
    tab = aino.open_tab("/runs/{id}")
    tab.click("Correct step 400")
    tab.type("Error at that step", "4e-3")
    tab.type("Step", "410")
    tab.click("Save")
    expect tab.texts(css(".label-badge")) == ["Stalled"] and tab.count(css("dialog")) == 0
    tab.click("Correct step 200")
    tab.click("Remove reading")
    expect steps_of(aino, id) == [100, 300, 410]

    other = invited("bo").open_tab("/runs/{id}")
    expect not other.is_visible("Correct step 100")
    expect other.texts(css(".history p")) == [
      "Corrected 4×10⁻¹³ at step 400 (Mar 1, 2027) to 4×10⁻³ at step 410 (Mar 1, 2027)",
      "Removed 2×10⁻³ at step 200 (Feb 27, 2027)",
    ]
  })
}

test "the history tells a changed figure from a changed note, and dates each" with test_tabs {
  play(() => {
    aino = invited("aino")
    tab = aino.open_tab("/runs/{run_with(aino, "Ozone", "5")}")
    for (field, text) in [("Note (optional)", "More damping"), ("Error at that step", "4")] {
      tab.click("Correct step 100")
      tab.type(field, text)
      tab.click("Save")
      wait(1m)
    }

    expect tab.texts(css(".history p")) == [
      "Changed the note at step 100 from nothing to “More damping”",
      "Corrected 5 at step 100 (Mar 1, 2027) to 4 at step 100 (Mar 1, 2027)",
    ]
    times = tab.texts(css(".history small"))
    expect times[0].contains("9:00") and times[1].contains("9:01")
  })
}

test "a note that's rewritten along with its figure can still be read" with test_tabs {
  play(() => {
    aino = invited("aino")
    id = run_with(aino, "Ozone", "")
    aino.send(Server.logbook.record(id, 100, figure("5"), note: "Looks stuck"))
    tab = aino.open_tab("/runs/{id}")
    tab.click("Correct step 100")
    expect tab.is_visible("The run's history will show what it was before.")
    tab.type("Error at that step", "4")
    tab.type("Note (optional)", "Going well")
    tab.click("Save")
    expect tab.has_text(css(".history"), "Looks stuck")
  })
}

test "a correction that was left open doesn't come back over a new reading" with test_tabs {
  play(() => {
    aino = invited("aino")
    id = run_with(aino, "Ozone", "5 4")
    tab = aino.open_tab("/runs/{id}")
    tab.click("Correct step 200")
    remove_reading(aino, id, 1)
    wait(3s)
    enter(tab, "200", "3")
    tab.click("Record")
    expect steps_of(aino, id) == [100, 200] and tab.count(css("dialog")) == 0
  })
}
