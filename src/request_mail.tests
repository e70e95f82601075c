import server/scenarios { checkpoint, last_as_reply, wait }
import ./main { play }
import ./requests { lab_with_stall, position }

test "the owner gets one mail for a request, with a link and without its words" with scenarios {
  play(() => {
    (kaisa, aino, id) = lab_with_stall()
    since = checkpoint()
    asking = Server.requests.ask(position(kaisa, id), "Between us")
    kaisa.send(asking)
    expect kaisa.send(asking) fails e and e.message == "Its owner has already been asked."
    wait(1m)
    aino.send(Server.requests.defend(position(aino, id), "It will turn"))
    wait(1m)

    mails = since.outgoing_calls("MAIL aino@example.com")
    expect mails.size == 1 and since.outgoing_calls("MAIL kaisa@example.com").is_empty()
    body = last_as_reply(mails).body
    expect body.contains("stop or defend Ozone") and body.contains("https://app.example/runs/{id}")
    expect not body.contains("Between us")
  })
}
