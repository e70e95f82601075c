// Follows "Trying it" in README.md, so change the two together.
import test_tabs { css, open_tab }
import server/scenarios { becomes_true, checkpoint }
import ./helpers { enter_reading, mailed_code, sign_in_by_form }
import ./main { play }

test "a newcomer invites a researcher, who adds a run and is asked about it"
    with scenarios, test_tabs {
  set_time_limit(120s)
  play(() => {
    (leader, since) = (open_tab("/"), checkpoint())
    sign_in_by_form(leader, "admin", "a-password")
    leader.click("Account menu")
    leader.click("People")
    leader.type("Their name", "Aino")
    leader.type("Their email", "aino@example.com")
    leader.click("Invite")

    aino = open_tab("/reset#{mailed_code("aino", since)}", browser: "private")
    aino.type("Password", "another long password")
    aino.click("Set password")
    aino.click("Sign in with it")
    sign_in_by_form(aino, "aino", "another long password")
    aino.click("New run")
    aino.type("Name", "Ozone")
    aino.type("Target error", "1e-8")
    aino.click("Add to the board")

    aino.click("My runs")
    rows: [(Str, Str, Str)] = [
      ("100", "1e-3", "Improving"),
      ("200", "4e-3", "Improving"),
      ("300", "2e-3", "Improving"),
      ("400", "3e-3", "Swinging"),
    ]
    for (step, error, label) in rows {
      enter_reading(aino, step, error)
      aino.click("Record")
      expect aino.texts(css(".label-badge")) == [label]
    }

    leader.click("Review")
    leader.click(css("button", text: "Ask the owner"))
    leader.type("Message (optional)", "Is it stuck?")
    leader.click("Send the request")
    expect leader.is_visible("Waiting")
    expect becomes_true(5s, () => aino.is_visible("Ozone needs your answer"))
    expect aino.is_visible("Defend it") and aino.is_visible("Stop it")
  })
}
