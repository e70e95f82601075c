import sim
import tasks
import test_tabs { css }
import server/scenarios { TestClient, becomes_true, wait }
import ../share/samples { figure }
import ./helpers {
  ask_about, badges, card_titles, case_of, case_seen_by, converge, defend_run, enter_reading, id_of,
  invited, lab_with_stall, remove_reading, run_seen_by, run_with, signed_in, stop_run,
  withdraw_request,
}
import ./logbook
import ./main { play }
import ./people
import ./review
import ./runs

with scenarios

test "a request changes nothing about a run, however long it waits, until the owner stops it" {
  play(() => {
    (kaisa, aino, id) = lab_with_stall()
    ask_about(kaisa, id)
    wait(100h)
    expect stop_run(kaisa, id) fails e and e.kind is :forbidden
    expect case_of(aino, id).run.label == :unwatched

    aino.send(Server.logbook.record(id, 500, figure("0.5")))
    expect aino.send(Server.requests.to_answer()).size == 1
    stop_run(aino, id, "Fair enough")
    expect case_of(kaisa, id).messages.map(it => (it.author, it.act, it.text))
      == [("kaisa", :asked, ""), ("aino", :stopped, "Fair enough")]
  })
}

test "only a leader asks or withdraws, and only the owner answers" {
  play(() => {
    ((kaisa, aino, id), bo) = (lab_with_stall(), invited("bo"))
    asking = Server.requests.ask(case_seen_by(kaisa, id))
    for other in [copy aino, copy bo] { expect other.send(asking) fails e and e.kind is :forbidden }
    expect defend_run(aino, id, "Unasked") fails e
      and e.message.starts_with("No request is waiting.")

    kaisa.send(asking)
    seen = case_seen_by(kaisa, id)
    for other in [copy aino, copy bo] {
      expect other.send(Server.requests.withdraw(seen)) fails e and e.kind is :forbidden
    }

    for other in [copy kaisa, copy bo] {
      expect other.send(Server.requests.defend(seen, "Fine")) fails e and e.kind is :forbidden
    }
  })
}

test "a leader can't be rid of a request about their own run without answering" {
  play(() => {
    (admin, kaisa) = (signed_in("admin"), invited("kaisa", :leader))
    id = run_with(kaisa, "Neon", "")
    ask_about(admin, id)
    expect withdraw_request(kaisa, id) fails e and e.kind is :forbidden
    expect kaisa.send(Server.runs.delete(id)) fails e and e.message.contains("has a record now")
  })
}

test "a leader can't ask without having seen the latest reading" {
  play(() => {
    (kaisa, aino, id) = lab_with_stall()
    asking = Server.requests.ask(case_seen_by(kaisa, id))
    aino.send(Server.logbook.record(id, 500, figure("0.5")))
    expect kaisa.send(asking) fails e and e.code == "changed_elsewhere"
  })
}

test "a defense isn't taken as the answer to a later request" {
  play(() => {
    (kaisa, aino, id) = lab_with_stall()
    ask_about(kaisa, id, "Is it stuck?")
    late_answer = Server.requests.defend(case_seen_by(aino, id), "No")
    withdraw_request(kaisa, id)
    ask_about(kaisa, id, "Do you still need it?")
    expect aino.send(late_answer) fails e and e.code == "changed_elsewhere"
  })
}

test "a run that converges needs no answer, unless that reading is taken back" {
  play(() => {
    (kaisa, aino, id) = lab_with_stall()
    ask_about(kaisa, id)
    converge(aino, id)
    expect aino.send(Server.requests.to_answer()).is_empty()
    expect defend_run(aino, id, "See?") fails e and e.message == "This run has already converged."
    remove_reading(aino, id, 4)
    expect aino.send(Server.requests.to_answer()).size == 1
  })
}

// Whether they're offered a way to ask, to withdraw and to answer.
fn offers(member: TestClient, id: Str) -> (Bool, Bool, Bool) {
  case = case_of(member, id)
  (case.may_ask, case.may_withdraw, case.may_answer)
}

test "nobody is offered a way to ask, withdraw or answer once a run has ended" {
  play(() => {
    (kaisa, aino, id) = lab_with_stall()
    is_asked = each(true, false)
    if is_asked { ask_about(kaisa, id) }
    expect offers(kaisa, id) == (not is_asked, is_asked, false)
    expect offers(aino, id) == (false, false, is_asked)

    match each("converged", "stopped") {
      "converged" => converge(aino, id)
      else => stop_run(aino, id)
    }

    expect offers(kaisa, id) == (false, false, false) and offers(aino, id) == (false, false, false)
  })
}

// Each winner has an `expect` of its own, so that the summary says if no order reached it.
test "if two leaders ask as the owner stops, no request is doubled or left waiting" (
  _seed: sim.Seed,
) {
  play(() => {
    ((kaisa, aino, id), admin) = (lab_with_stall(), signed_in("admin"))
    (asking, stopping) =
      (Server.requests.ask(case_seen_by(kaisa, id)), Server.runs.stop(run_seen_by(aino, id)))
    replies = simulate(only: [], () => tasks.map_index(3, i => match i {
      0 => kaisa.post_call(asking)
      1 => admin.post_call(asking)
      else => aino.post_call(stopping)
    }))

    statuses = replies.map(reply => reply.status())
    said = case_of(aino, id).messages.map(it => (it.author, it.act))
    expect case_of(aino, id).run.label == :stopped
    if statuses[0] == 200 {
      expect statuses == [200, 400, 200] and said == [("kaisa", :asked), ("aino", :stopped)]
    } else if statuses[1] == 200 {
      expect statuses == [400, 200, 200] and said == [("Admin", :asked), ("aino", :stopped)]
    } else {
      expect statuses == [400, 400, 200] and said.is_empty()
    }
  })
}

// ## Through the page

test "a leader asks, the owner defends, and each sees the other's words" with test_tabs {
  play(() => {
    (kaisa, aino, id) = lab_with_stall()
    (leader, owner) = (kaisa.open_tab("/runs/{id}"), aino.open_tab("/mine"))
    leader.click("Ask about Ozone")
    leader.type("Message (optional)", "We need the nodes")
    leader.click("Send the request")
    expect becomes_true(5s, () => owner.is_visible("“We need the nodes”"))
    expect owner.has_text(css("nav .badge"), "1") and not leader.is_visible("Defend it")

    wait(1s)
    owner.click("Defend it")
    owner.type("Why should it go on?", " ")
    owner.click("Send the answer")
    expect owner.is_visible("Say why the run should go on.")
    owner.type("Why should it go on?", "It's leaving a saddle point")
    owner.click("Send the answer")
    expect owner.count(css(".request, nav .badge, dialog")) == 0
    expect becomes_true(
      5s,
      () => leader.texts(css(".messages p")) == [
        "kaisa asked: stop or defend?",
        "“We need the nodes”",
        "aino defended the run",
        "“It's leaving a saddle point”",
      ],
    )
    expect not invited("bo").open_tab("/runs/{id}").is_visible("Stop or defend")
  })
}

test "an owner enters the day's reading, and then answers by stopping" with test_tabs {
  play(() => {
    (kaisa, aino, id) = lab_with_stall()
    ask_about(kaisa, id)
    tab = aino.open_tab("/mine")
    enter_reading(tab, "500", "5")
    tab.click("Record")
    tab.click("Stop it")
    tab.click("Stop the run")
    expect tab.has_text(css(".empty"), "You have nothing running.")
    expect case_of(kaisa, id).messages.map(it => it.act) == [:asked, :stopped]
  })
}

test "an owner with two requests answers one on its run's screen" with test_tabs {
  play(() => {
    (kaisa, aino, id) = lab_with_stall()
    ask_about(kaisa, run_with(aino, "Neon", ""))
    ask_about(kaisa, id)
    withdraw_request(kaisa, id)
    ask_about(kaisa, id)
    tab = aino.open_tab("/mine")
    expect tab.texts(css("nav .badge")) == ["2 to answer"]

    tab.click(css(".request a", text: "Ozone"))
    expect tab.address() == "/runs/{id}"
    tab.click("Stop it")
    tab.click("Stop the run")
    expect tab.texts(css("nav .badge")) == ["1 to answer"]
    expect tab.texts(css(".messages p")) == [
      "kaisa asked: stop or defend?",
      "kaisa withdrew the request",
      "kaisa asked: stop or defend?",
      "aino stopped the run",
    ]
  })
}

test "a leader who is writing a request is told if a new reading comes in" with test_tabs {
  play(() => {
    (kaisa, aino, id) = lab_with_stall()
    tab = kaisa.open_tab("/runs/{id}")
    tab.click("Ask about Ozone")
    aino.send(Server.logbook.record(id, 500, figure("0.5")))
    wait(3s)
    tab.click("Send the request")
    expect tab.has_text(css("dialog"), "has changed since")
      and tab.has_text(css("dialog"), "It's improving")
    expect case_of(aino, id).messages.is_empty()
  })
}

test "the lab sees a restart and its note, but it doesn't answer a request" with test_tabs {
  play(() => {
    (aino, bo, kaisa) = (invited("aino"), invited("bo"), invited("kaisa", :leader))
    _ = (run_with(bo, "Neon", "1 2 3"), run_with(bo, "Argon", "1 2 3 4 5"))
    id = run_with(aino, "Ozone", "1e-5 2e-5 3e-5 4e-5")
    ask_about(kaisa, id)
    tab = aino.open_tab("/mine")
    enter_reading(tab, "10", "1e-1")
    tab.type("Restart", "New attempt")
    tab.click("Add a note or an earlier date")
    tab.type("Note", "level shift 0.3")
    tab.click("Record")
    expect tab.texts(css(".label-badge")) == ["Improving"] and tab.is_visible("Defend it")

    expect bo.open_tab("/runs/{id}").texts(css(".history p")) == [
      "Restarted, with 1×10⁻¹ at step 10 (Mar 1, 2027), marked “new attempt”, "
        + "whose note was “level shift 0.3”",
    ]
    expect case_of(kaisa, id).messages.map(it => it.act) == [:asked]
    expect kaisa.send(Server.review.queue())
        .map(it => (it.run.details.title, it.run.days_without_best))
      == [("Argon", 4), ("Ozone", 3), ("Neon", 2)]
  })
}

test "while an owner is disabled, a request can be withdrawn but not made" with test_tabs {
  play(() => {
    ((kaisa, _, id), admin) = (lab_with_stall(), signed_in("admin"))
    ask_about(kaisa, id)
    kaisa.send(Server.people.set_disabled(id_of(kaisa, "aino"), true))
    tab = admin.open_tab("/runs/{id}")
    tab.click("Withdraw the request about Ozone")
    expect not tab.is_visible("Ask about Ozone")

    kaisa.send(Server.people.set_disabled(id_of(kaisa, "aino"), false))
    expect becomes_true(5s, () => tab.is_visible("Ask about Ozone"))
    expect tab.texts(css(".messages p"))
      == ["kaisa asked: stop or defend?", "Admin withdrew the request"]
    tab.click("Board")
    expect card_titles(tab) == ["Ozone"] and badges(tab) == [""]
  })
}
