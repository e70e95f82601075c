import calls { Edit }
import server/scenarios { TestClient, checkpoint, kill, last_as_reply, set_peer, start, wait }
import ../share/samples { figure }
import ./helpers {
  ask_about, case_seen_by, converge, defend_run, details, id_of, lab_with_stall, remove_reading,
  resume_run, signed_in, stop_run, withdraw_request,
}
import ./main { play }
import ./people
import ./requests
import ./run { Details }
import ./runs

test "the owner gets one mail for a request, with a link and without its words" with scenarios {
  play(() => {
    (kaisa, aino, id) = lab_with_stall()
    since = checkpoint()
    asking = Server.requests.ask(case_seen_by(kaisa, id), "Between us")
    kaisa.send(asking)
    expect kaisa.send(asking) fails e and e.message == "Its owner has already been asked."
    wait(1m)
    defend_run(aino, id, "It will turn")
    wait(1m)

    mails = since.outgoing_calls("MAIL aino@example.com")
    expect mails.size == 1 and since.outgoing_calls("MAIL kaisa@example.com").is_empty()
    body = last_as_reply(mails).body
    expect body.contains("stop or defend Ozone") and body.contains("https://app.example/runs/{id}")
    expect not body.contains("Between us")
  })
}

type Meanwhile = nothing | withdrawn | defended | converged | stopped | stopped_and_resumed | left

test "a mail that's held up is sent later only if it still needs an answer" with scenarios {
  play(() => {
    (kaisa, aino, id) = lab_with_stall()
    set_peer("smtp", :down)
    ask_about(kaisa, id)
    wait(1s)

    meanwhile = Meanwhile.all[each(0..Meanwhile.all.size)]
    match meanwhile {
      :nothing => {}
      :withdrawn => withdraw_request(kaisa, id)
      :defended => defend_run(aino, id, "It will turn")
      :converged => converge(aino, id)
      :stopped => stop_run(aino, id)
      :stopped_and_resumed => {
        stop_run(aino, id)
        resume_run(aino, id)
      }
      :left => kaisa.send(Server.people.set_disabled(id_of(kaisa, "aino"), true))
    }

    since = checkpoint()
    set_peer("smtp", :ok)
    wait(5m)
    expect since.outgoing_calls("MAIL").size == if meanwhile is :nothing { 1 } else { 0 }
  })
}

test "an owner is still mailed after the relay has been down for a long weekend" with scenarios {
  play(() => {
    (kaisa, _, id) = lab_with_stall()
    set_peer("smtp", :down)
    ask_about(kaisa, id)
    wait(96h)

    since = checkpoint()
    set_peer("smtp", :ok)
    wait(1h)
    expect since.outgoing_calls("MAIL aino@example.com").size == 1
  })
}

test "a held-up mail waits while its run has converged, and then goes once" with scenarios {
  play(() => {
    (kaisa, aino, id) = lab_with_stall()
    set_peer("smtp", :down)
    ask_about(kaisa, id)
    converge(aino, id)
    wait(10m)

    since = checkpoint()
    set_peer("smtp", :ok)
    wait(24h)
    expect since.outgoing_calls("MAIL").is_empty()
    remove_reading(aino, id, 4)
    wait(1h)
    expect since.outgoing_calls("MAIL aino@example.com").size == 1

    converge(aino, id)
    wait(10m)
    remove_reading(aino, id, 4)
    wait(5h)
    expect since.outgoing_calls("MAIL").size == 1
  })
}

test "a held-up mail outlasts a restart while its owner is disabled" with scenarios {
  play(() => {
    (kaisa, _, id) = lab_with_stall()
    (owner_id, is_withdrawn) = (id_of(kaisa, "aino"), each(false, true))
    set_peer("smtp", :down)
    ask_about(kaisa, id)
    kaisa.send(Server.people.set_disabled(owner_id, true))
    kill()
    start([])
    wait(10m)
    kaisa.send(Server.people.set_disabled(owner_id, false))
    if is_withdrawn { withdraw_request(kaisa, id) }

    since = checkpoint()
    set_peer("smtp", :ok)
    wait(1h)
    expect since.outgoing_calls("MAIL aino@example.com").size == if is_withdrawn { 0 } else { 1 }
  })
}

// ## Against a model

// Each of the first four undoes itself when it comes again.
type Turn = slip | loosen | disable | relay | restart | ask | withdraw | defend | stop_and_resume
type Turns = List<Turn> where it.size <= 10

// It begins with a request that was made while the relay was down.
data Model {
  has_slip: Bool = false,
  is_loosened: Bool = false,
  is_disabled: Bool = false,
  is_relay_up: Bool = false,
  is_waiting: Bool = true,
  is_mailed: Bool = false,
}

// Takes a turn, unless nobody could now, and counts the next hour's mail.
fn Model.check(edit self, turn: Turn, kaisa: TestClient, edit aino: TestClient, id: Str) {
  since = checkpoint()
  is_running = not @has_slip and not @is_loosened
  is_on_board = is_running and not @is_disabled
  match turn {
    :slip if not @is_disabled and (@has_slip or is_running) => {
      if @has_slip { remove_reading(aino, id, 4) } else { converge(aino, id) }
      @has_slip = not @has_slip
    }
    :loosen if not @is_disabled => {
      (tight, loose) = (details("Ozone"), Details { ..details("Ozone"), target: figure("10") })
      change = if @is_loosened { Edit.of(loose, tight) } else { Edit.of(tight, loose) }
      _ = aino.send(Server.runs.update(id, change))
      @is_loosened = not @is_loosened
    }
    :disable => {
      @is_disabled = not @is_disabled
      kaisa.send(Server.people.set_disabled(id_of(kaisa, "aino"), @is_disabled))
      if not @is_disabled { aino = signed_in("aino") }
    }
    :relay => {
      @is_relay_up = not @is_relay_up
      set_peer("smtp", if @is_relay_up { :ok } else { :down }, optional: true)
    }
    :restart => {
      kill()
      start([])
    }
    :ask if is_on_board and not @is_waiting => {
      ask_about(kaisa, id)
      (@is_waiting, @is_mailed) = (true, false)
    }
    :withdraw if is_running and @is_waiting => {
      withdraw_request(kaisa, id)
      @is_waiting = false
    }
    :defend if is_on_board and @is_waiting => {
      defend_run(aino, id, "It will turn")
      @is_waiting = false
    }
    :stop_and_resume if is_on_board => {
      stop_run(aino, id)
      resume_run(aino, id)
      @is_waiting = false
    }
    else => {}
  }

  needs_answer = @is_waiting and not (@has_slip or @is_loosened or @is_disabled)
  is_due = needs_answer and @is_relay_up and not @is_mailed
  wait(1h)
  expect since.outgoing_calls("MAIL aino@example.com").size == if is_due { 1 } else { 0 }
  if is_due { @is_mailed = true }
}

test "whatever happens, a request is mailed once, when it needs an answer and the relay works" (
  turns: Turns,
) with scenarios {
  set_time_limit(120s)
  play(() => {
    (kaisa, owner, id) = lab_with_stall()
    set_peer("smtp", :down, optional: true)
    ask_about(kaisa, id)
    wait(1s)

    var model = Model {}, aino = owner
    for turn in turns { model.check(turn, kaisa, edit aino, id) }

    // Whatever still stands in the mail's way is undone.
    if not model.is_relay_up { model.check(:relay, kaisa, edit aino, id) }
    if model.is_disabled { model.check(:disable, kaisa, edit aino, id) }
    if model.has_slip { model.check(:slip, kaisa, edit aino, id) }
    if model.is_loosened { model.check(:loosen, kaisa, edit aino, id) }
  })
}
