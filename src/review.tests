import test_tabs { css }
import server/scenarios { TestClient, becomes_true, wait }
import ../share/samples { continued_run, figure, second_attempt_run }
import ./helpers { ask_about, column, defend_run, fill_lab, invited, lab_with_stall, run_with }
import ./logbook
import ./main { play }

with scenarios, test_tabs

test "the leader's list begins with the run that has gone longest without a new best" {
  play(() => {
    tab = invited("kaisa", :leader).open_tab("/review")
    expect tab.is_visible("Nothing is running.")
    fill_lab(invited("aino"), invited("bo"))
    tab.reload()
    expect tab.texts(css("tbody a")) == ["Benzene", "Water", "Caffeine", "Ferrocene", "Ozone"]
    expect tab.texts(css("tbody strong")) == ["6 days", "5 days", "4 days", "3 days", "0 days"]
    expect tab.texts(css("tbody strong + small")) == [
      "1 reading since", "5 readings since", "3 readings since", "3 readings since",
      "no readings since",
    ]
    expect tab.count(css(".sparkline.is-improving line")) == 2
    expect tab.attribute(css(".sparkline.is-improving line:first-child"), "y2") == "35"
    expect tab.texts(css("tbody a + small")) == ["bo", "aino", "bo", "aino", "aino"]
    expect tab.texts(css(".label-badge"))
      == ["Unwatched", "Stalled", "Stalled", "Swinging", "Improving"]

    expect tab.texts(css(".label-badge + small"))
      == ["It was improving when last seen.", "", "", "", "About 2 days to go at this pace."]

    tab.click("Label")
    expect tab.texts(css(".label-badge"))
      == ["Improving", "Swinging", "Stalled", "Stalled", "Unwatched"]
  })
}

test "runs that tie are listed as they were added, whichever has been asked about" {
  play(() => {
    (aino, kaisa) = (invited("aino"), invited("kaisa", :leader))
    ids = ["Ozone", "Neon", "Argon"].map(title => run_with(aino, title, "1 2 3 4"))
    ask_about(kaisa, ids[1])
    tab = kaisa.open_tab("/review")
    expect tab.texts(css("tbody a")) == ["Ozone", "Neon", "Argon"]
    expect tab.texts(css("tbody strong")) == ["3 days", "3 days", "3 days"]
  })
}

test "a leader asks and withdraws from the list, and reads the defense there" {
  play(() => {
    (kaisa, aino, id) = lab_with_stall()
    tab = kaisa.open_tab("/")
    tab.click("Review")
    tab.click("Ask about Ozone")
    expect tab.has_text(css("dialog"), "It's stalled, with no new best for 3 days. aino will get")
    tab.click("Send the request")
    expect tab.is_visible("Waiting")
    tab.click("Withdraw the request about Ozone")
    expect tab.is_visible("None") and aino.send(Server.requests.to_answer()).is_empty()

    tab.click("Ask about Ozone")
    tab.type("Message (optional)", "On second thoughts")
    tab.click("Send the request")
    expect aino.open_tab("/mine").texts(css(".request p"))
      == ["kaisa asked: stop or defend?", "“On second thoughts”"]
    defend_run(aino, id, "Two more days")
    expect becomes_true(5s, () => tab.is_visible("now: “Two more days”"))
  })
}

test "the list counts an unread run from its start, and warns of one that's creeping" {
  play(() => {
    kaisa = invited("kaisa", :leader)
    id = run_with(invited("aino"), "Ozone", "5 4.999")
    _ = run_with(kaisa, "Neon", "")
    tab = kaisa.open_tab("/review")
    expect tab.texts(css("tbody strong")) == ["14 days", "0 days"]
    expect tab.texts(css("tbody strong + small")) == ["no readings yet", "no readings since"]
    expect tab.texts(css(".forecast.warning")) == ["Over 2 months to go at this pace."]
    expect not tab.screen().contains("last seen")
    expect column(tab, 5) == ["Your own run", "None"] and not tab.is_visible("Ask about Neon")
    tab.click("Ozone")
    expect tab.address() == "/runs/{id}"
  })
}

test "a researcher isn't offered the list, or given it" {
  play(() => {
    tab = invited("aino").open_tab("/")
    expect not tab.is_visible("Review")
    tab.visit("/review")
    expect tab.is_visible("This is only for group leaders.")
  })
}

// ## Restarts

// What Review says of the only run, in its columns for days and for the label.
fn reviewed(leader: TestClient) -> List<Text> {
  tab = leader.open_tab("/review")
  parts = [2, 4].flat_map(n => tab.texts(css("tbody tr > :nth-child({n}) .cell > *")))
  tab.close()
  parts.filter(part => not part.is_empty())
}

test "a second attempt is numbered, and its days count from the whole run's best" {
  play(() => {
    (aino, kaisa) = (invited("aino"), invited("kaisa", :leader))
    id = run_with(aino, "Ozone", second_attempt_run)
    for address in [Text("/"), "/mine", "/runs/{id}"] {
      shown = aino.open_tab(address)
      expect shown.texts(css(".label-badge, .attempt")) == ["Improving", "Attempt 2"]
      expect shown.is_visible("About 4 days to go at this pace.")
        and shown.texts(css("dd")).has("1×10⁻⁵")
      shown.close()
    }

    expect reviewed(kaisa) == [
      "6 days",
      "6 readings and 1 attempt since",
      "Improving",
      "Attempt 2",
      "About 4 days to go at this pace.",
    ]
    wait(24h)
    aino.send(Server.logbook.record(id, 500, figure("1e-5")))
    expect reviewed(kaisa)[..2] == ["7 days", "7 readings and 1 attempt since"]
    wait(24h)
    aino.send(Server.logbook.record(id, 600, figure("9e-6")))
    expect reviewed(kaisa)[..4] == ["0 days", "no readings since", "Improving", "Attempt 2"]
  })
}

test "a continued run is still on its first attempt" {
  play(() => {
    _ = run_with(invited("aino"), "Ozone", continued_run)
    expect reviewed(invited("kaisa", :leader)) == ["3 days", "3 readings since", "Swinging"]
  })
}

test "a new attempt can stall, and Review still says so once it's unwatched" {
  play(() => {
    (aino, kaisa) = (invited("aino"), invited("kaisa", :leader))
    id = run_with(aino, "Ozone", "1e-4 new_attempt:10:1e-2 20:2e-2 30:3e-2")
    expect reviewed(kaisa) == ["3 days", "3 readings and 1 attempt since", "Improving", "Attempt 2"]
    wait(24h)
    aino.send(Server.logbook.record(id, 40, figure("4e-2")))
    expect reviewed(kaisa) == ["4 days", "4 readings and 1 attempt since", "Stalled", "Attempt 2"]
    wait(72h)
    expect reviewed(kaisa) == [
      "7 days",
      "4 readings and 1 attempt since",
      "Unwatched",
      "Attempt 2",
      "It was stalled when last seen.",
    ]
  })
}
