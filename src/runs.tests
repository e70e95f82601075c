import test_tabs { css }
import server/scenarios { anonymous, move_clock }
import ../share/samples { day, figure }
import ./archive
import ./helpers {
  card_titles, column, details, invited, remove_reading, resume_run, run_seen_by, run_with,
  signed_in, stop_run,
}
import ./logbook
import ./main { play }

test "a run that one researcher adds is on everyone's board" with scenarios, test_tabs {
  play(() => {
    tab = invited("aino").open_tab("/")
    tab.click("New run")
    tab.type("Name", "Ferrocene")
    tab.type("Started", "2027-02-27")
    tab.type("Target error", "0")
    tab.click("Add to the board")
    expect tab.has_text(css(".field-error"), "a figure above zero, such as 3.2e-5")
    tab.type("Target error", "0,5D-07")
    tab.click("Add to the board")
    bo = invited("bo")
    expect bo.open_tab("/").is_visible("No readings yet. It started 2 days ago.")
    added = copy bo.send(Server.board.running())[0]
    expect (added.owner, added.details.title, added.details.target)
      == ("aino", "Ferrocene", figure("5e-8"))
  })
}

test "what's typed about a new run shows on its screen, and then in the archive"
    with scenarios, test_tabs {
  play(() => {
    tab = invited("aino").open_tab("/")
    tab.click("New run")
    tab.type("Name", "Ferrocene")
    tab.type("Method (optional)", "CCSD")
    tab.type("Running on (optional)", "LUMI")
    tab.type("Target error", "1e-8")
    tab.click("Add to the board")
    tab.click("Ferrocene")
    expect tab.is_visible("aino · CCSD · LUMI · started Mar 1, 2027")

    tab.click("Mark stopped")
    tab.click("Stop the run")
    expect tab.texts(css(".history p")) == ["Stopped"]
    tab.click("Archive")
    expect column(tab, 2) == ["CCSD"]
  })
}

test "a run can't start in the future, and a visitor can't add or see one" with scenarios {
  play(() => {
    expect invited("aino").send(Server.runs.start(details("Ozone", started: 1))) fails e
      and e.message == "That day hasn't come yet."
    expect anonymous().send(Server.runs.start(details("Ozone"))) fails e and e.kind is :signed_out
    expect anonymous().send(Server.board.running()) fails e and e.kind is :signed_out
  })
}

test "an owner stops a run and resumes it, and the lab can see both" with scenarios, test_tabs {
  play(() => {
    (aino, bo) = (invited("aino"), invited("bo"))
    id = run_with(aino, "Ozone", "1 2 3 4")
    tab = aino.open_tab("/runs/{id}")
    tab.click("Mark stopped")
    tab.type("What was learned (optional)", "Bad guess")
    tab.click("Stop the run")
    expect tab.texts(css(".label-badge")) == ["Stopped"] and not tab.is_visible("Record")
    expect bo.send(Server.board.running()).is_empty() and aino.send(Server.board.mine()).is_empty()
    expect aino.send(Server.logbook.record(id, 500, figure("1"))) fails e
      and e.message == "This run has been stopped."

    tab.click("Resume")
    other = bo.open_tab("/runs/{id}")
    expect other.texts(css(".history p")) == ["Stopped: Bad guess", "Resumed"]
    expect other.texts(css(".label-badge")) == ["Stalled"] and not other.is_visible("Mark stopped")
  })
}

test "nobody else can stop or resume a run, whatever their role" with scenarios {
  play(() => {
    aino = invited("aino")
    id = run_with(aino, "Ozone", "1 2 3 4")
    for other in [invited("bo"), invited("kaisa", :leader), signed_in("admin")] {
      expect stop_run(other, id) fails e and e.kind is :forbidden
      stop_run(aino, id)
      expect resume_run(other, id) fails e and e.kind is :forbidden
      resume_run(aino, id)
    }
  })
}

test "a late stop doesn't undo a resume, or pass over a new reading" with scenarios {
  play(() => {
    aino = invited("aino")
    id = run_with(aino, "Ozone", "1 2 3 4")
    late_stop = Server.runs.stop(run_seen_by(aino, id))
    if each(true, false) {
      aino.send(Server.logbook.record(id, 500, figure("0.1")))
    } else {
      stop_run(aino, id)
      resume_run(aino, id)
    }

    expect aino.send(late_stop) fails e and e.code == "changed_elsewhere"
  })
}

test "a late resume doesn't undo a second stop, or a late edit a newer one" with scenarios {
  play(() => {
    aino = invited("aino")
    id = run_with(aino, "Ozone", "5")
    stop_run(aino, id)
    late_resume = Server.runs.resume(run_seen_by(aino, id))
    resume_run(aino, id)
    stop_run(aino, id)
    expect aino.send(late_resume) fails e and e.code == "changed_elsewhere"

    _ = aino.send(Server.runs.update(id, Edit.of(details("Ozone"), details("Neon"))))
    expect aino.send(Server.runs.update(id, Edit.of(details("Ozone"), details("Argon")))) fails e
      and e.code == "changed_elsewhere"
    shown = aino.send(Server.board.one(id))
    expect (shown.label, shown.details.title) == (:stopped, "Neon")
  })
}

test "a run's history has only its own entries" with scenarios {
  play(() => {
    aino = invited("aino")
    ids = ["Ozone", "Neon", "Argon"].map(title => run_with(aino, title, ""))
    for i, id in ids { stop_run(aino, id, "Reason {i}") }
    expect aino.send(Server.board.history(ids[1])).map(it => it.change) == [:stopped("Reason 1")]
  })
}

test "just after midnight in Finland, a run starts and stops on the new day" with scenarios {
  play(() => {
    aino = invited("aino")
    move_clock(13h)  // It's still Monday in UTC.
    expect aino.send(Server.board.today()) == day(1)
    id = aino.send(Server.runs.start(details("Ozone", started: 1)))
    stop_run(aino, id)
    expect aino.send(Server.archive.list()).map(it => (it.last_day, it.days)) == [(day(1), 0)]
  })
}

test "loosening a target can converge a run, but not in secret" with scenarios, test_tabs {
  play(() => {
    aino = invited("aino")
    tab = aino.open_tab("/runs/{run_with(aino, "Ozone", "1e-3 2e-6")}")
    tab.click("Edit")
    tab.type("Target error", "1e-5")
    tab.type("Started", "2027-03-01")
    tab.click("Save")
    expect tab.texts(css(".field-error")) == ["It already had a reading on 2027-02-28."]
    tab.type("Started", "2027-02-28")
    tab.click("Save")
    expect tab.texts(css(".label-badge")) == ["Converged"] and not tab.is_visible("Mark stopped")
    expect tab.texts(css(".history p")) == [
      "Moved the target from 1×10⁻⁸ to 1×10⁻⁵",
      "Moved the start from Feb 15, 2027 to Feb 28, 2027",
    ]
    expect aino.send(Server.runs.stop(Seen.of(aino.send(Server.board.mine())[0].standing))) fails e
      and e.message == "This run has already converged."
  })
}

test "only its owner can edit or delete a run, and one with a record stays"
    with scenarios, test_tabs {
  play(() => {
    (aino, admin) = (invited("aino"), signed_in("admin"))
    (mistake, real) = (run_with(aino, "Ozone", ""), run_with(aino, "Neon", "5"))
    renaming = Server.runs.update(mistake, Edit.of(details("Ozone"), details("Mine now")))
    expect admin.send(renaming) fails e and e.kind is :forbidden
    expect admin.send(Server.runs.delete(mistake)) fails e and e.kind is :forbidden

    tab = aino.open_tab("/runs/{mistake}")
    tab.click("Delete")
    tab.click("Delete it")
    expect tab.address() == "/mine" and card_titles(tab) == ["Neon"]

    tab.click("Neon")
    expect not tab.is_visible("Delete")
    remove_reading(aino, real, 0)
    expect aino.send(Server.runs.delete(real)) fails e and e.message.contains("has a record now")
  })
}
