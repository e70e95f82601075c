import test_tabs { css, open_tab }
import server/scenarios { anonymous, checkpoint, wait }
import ./helpers { ask_about, defend_run, invited, lab_with_stall, sign_in_by_form, signed_in }
import ./main { play }

test "signing in takes the right password, which its owner can change" with scenarios, test_tabs {
  play(() => {
    (_, tab) = (invited("ann"), open_tab("/"))
    sign_in_by_form(tab, "ann", "a-wrong-one")
    expect tab.is_visible("Those details don't match an account.")
    sign_in_by_form(tab, "ann", "a-password")
    tab.visit("/account")
    tab.type("Current password", "a-password")
    tab.type("New password", "another-password")
    tab.click("Change password")
    expect tab.is_visible("Your password has been changed.")
  })
}

test "nobody joins the lab uninvited" with scenarios, test_tabs {
  play(() => {
    tab = open_tab("/")
    expect tab.texts(css("button, a")) == ["Sign in", "Forgot your password?"]

    (signed_out, code) = (invited("ann"), each("null", `""`, `"k7qm-2x9d-ht4b"`))
    expect signed_out.post("/_calls/sign_out", "").status() == 204
    since = checkpoint()
    fields = `"name": "Bo", "email": "bo@example.com", "password": "a-password", "code": `
    for caller in [anonymous(), signed_out] {
      reply = caller.post("/_calls/account/join", "\{{fields}{code}}")
      expect reply.status() == 403 and reply.text_at("message") == "You need an invitation to join."
    }

    wait(1m)
    expect since.outgoing_calls("MAIL").is_empty()
    expect anonymous().send(Server.account.sign_in("bo@example.com", "a-password")) fails _
  })
}

test "a member changes the name that the lab sees" with scenarios, test_tabs {
  play(() => {
    admin = signed_in("admin")
    tab = admin.open_tab("/account")
    tab.type("Your name on the board", "Kaisa Lehtonen")
    tab.click("Save name")
    expect admin.send(Server.account.my_name()) == "Kaisa Lehtonen"
  })
}

test "a new name shows on its owner's card, in Review and on what they said earlier"
    with scenarios, test_tabs {
  play(() => {
    (kaisa, aino, id) = lab_with_stall()
    ask_about(kaisa, id)
    defend_run(aino, id, "It will turn")
    _ = aino.send(Server.account.rename(Edit.of("aino", "Aino Virtanen")))
    tab = kaisa.open_tab("/")
    expect tab.texts(css(".run-card .byline"))[0] == "Aino Virtanen"
    tab.click("Review")
    expect tab.texts(css("tbody a + small")) == ["Aino Virtanen"]
    tab.click("Ozone")
    expect tab.texts(css(".messages p"))
      == ["kaisa asked: stop or defend?", "Aino Virtanen defended the run", "“It will turn”"]
  })
}
