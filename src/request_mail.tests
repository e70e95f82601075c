import calls { Seen }
import server/scenarios { TestClient, checkpoint, kill, last_as_reply, set_peer, start, wait }
import ../share/figure { figure }
import ./board
import ./main { play }
import ./people { id_of }
import ./requests { lab_with_stall, position }
import ./runs { seen_by }
import ./logbook

test "the owner gets one mail for a request, with a link and without its words" with scenarios {
  play(() => {
    (kaisa, aino, id) = lab_with_stall()
    since = checkpoint()
    asking = Server.requests.ask(position(kaisa, id), "Between us")
    kaisa.send(asking)
    expect kaisa.send(asking) fails e and e.message == "Its owner has already been asked."
    wait(1m)
    aino.send(Server.requests.defend(position(aino, id), "It will turn"))
    wait(1m)

    mails = since.outgoing_calls("MAIL aino@example.com")
    expect mails.size == 1 and since.outgoing_calls("MAIL kaisa@example.com").is_empty()
    body = last_as_reply(mails).body
    expect body.contains("stop or defend Ozone") and body.contains("https://app.example/runs/{id}")
    expect not body.contains("Between us")
  })
}

type Meanwhile = nothing | withdrawn | defended | converged | stopped | stopped_and_resumed | left

test "a mail that's held up is sent later only if it still needs an answer" with scenarios {
  play(() => {
    (kaisa, aino, id) = lab_with_stall()
    set_peer("smtp", :down)
    kaisa.send(Server.requests.ask(position(kaisa, id)))
    wait(1s)

    meanwhile = Meanwhile.all[each(0..Meanwhile.all.size)]
    match meanwhile {
      :nothing => {}
      :withdrawn => kaisa.send(Server.requests.withdraw(position(kaisa, id)))
      :defended => aino.send(Server.requests.defend(position(aino, id), "It will turn"))
      :converged => aino.send(Server.logbook.record(id, 500, figure("1e-9")))
      :stopped => aino.send(Server.runs.stop(seen_by(aino, id)))
      :stopped_and_resumed => {
        aino.send(Server.runs.stop(seen_by(aino, id)))
        aino.send(Server.runs.resume(seen_by(aino, id)))
      }
      :left => kaisa.send(Server.people.set_disabled(id_of(kaisa, "aino"), true))
    }

    since = checkpoint()
    set_peer("smtp", :ok)
    wait(5m)
    expect since.outgoing_calls("MAIL").size == if meanwhile is :nothing { 1 } else { 0 }
  })
}

test "an owner is still mailed after the relay has been down for a long weekend" with scenarios {
  play(() => {
    (kaisa, _, id) = lab_with_stall()
    set_peer("smtp", :down)
    kaisa.send(Server.requests.ask(position(kaisa, id)))
    wait(96h)

    since = checkpoint()
    set_peer("smtp", :ok)
    wait(1h)
    expect since.outgoing_calls("MAIL aino@example.com").size == 1
  })
}

fn converge(owner: TestClient, id: Str) {
  owner.send(Server.logbook.record(id, 500, figure("1e-9")))
}

fn remove_latest(owner: TestClient, id: Str) {
  readings = owner.send(Server.board.one(id)).readings
  owner.send(Server.logbook.remove(id, Seen.of(readings[readings.size - 1])))
}

test "a held-up mail waits while its run has converged, and then goes once" with scenarios {
  play(() => {
    (kaisa, aino, id) = lab_with_stall()
    set_peer("smtp", :down)
    kaisa.send(Server.requests.ask(position(kaisa, id)))
    converge(aino, id)
    wait(10m)

    since = checkpoint()
    set_peer("smtp", :ok)
    wait(24h)
    expect since.outgoing_calls("MAIL").is_empty()
    remove_latest(aino, id)
    wait(1h)
    expect since.outgoing_calls("MAIL aino@example.com").size == 1

    converge(aino, id)
    wait(10m)
    remove_latest(aino, id)
    wait(5h)
    expect since.outgoing_calls("MAIL").size == 1
  })
}

test "a held-up mail outlasts a restart while its owner is disabled" with scenarios {
  play(() => {
    (kaisa, _, id) = lab_with_stall()
    (owner_id, is_withdrawn) = (id_of(kaisa, "aino"), each(false, true))
    set_peer("smtp", :down)
    kaisa.send(Server.requests.ask(position(kaisa, id)))
    kaisa.send(Server.people.set_disabled(owner_id, true))
    kill()
    start([])
    wait(10m)
    kaisa.send(Server.people.set_disabled(owner_id, false))
    if is_withdrawn { kaisa.send(Server.requests.withdraw(position(kaisa, id))) }

    since = checkpoint()
    set_peer("smtp", :ok)
    wait(1h)
    expect since.outgoing_calls("MAIL aino@example.com").size == if is_withdrawn { 0 } else { 1 }
  })
}
