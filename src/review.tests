import test_tabs { css }
import server/scenarios { becomes_true }
import ./helpers { column, defend_run, fill_lab, invited, lab_with_stall, run_with, stop_run }
import ./main { play }

with scenarios, test_tabs

test "the leader's list begins with the run that has gone longest without a new best" {
  play(() => {
    tab = invited("kaisa", :leader).open_tab("/review")
    expect tab.is_visible("Nothing is running.")
    fill_lab(invited("aino"), invited("bo"))
    tab.reload()
    expect tab.texts(css("tbody a")) == ["Benzene", "Water", "Caffeine", "Ferrocene", "Ozone"]
    expect tab.texts(css("tbody strong")) == ["6 days", "5 days", "4 days", "3 days", "0 days"]
    expect tab.texts(css("tbody strong + small")) == [
      "1 reading since", "5 readings since", "3 readings since", "3 readings since",
      "no readings since",
    ]
    expect tab.count(css(".sparkline.is-improving line")) == 2
    expect tab.attribute(css(".sparkline.is-improving line:first-child"), "y2") == "35"
    expect tab.texts(css("tbody a + small")) == ["bo", "aino", "bo", "aino", "aino"]
    expect tab.texts(css(".label-badge"))
      == ["Unwatched", "Stalled", "Stalled", "Swinging", "Improving"]

    expect tab.texts(css(".label-badge + small"))
      == ["It was improving when last seen.", "", "", "", "About 2 days to go at this pace."]

    tab.click("Label")
    expect tab.texts(css(".label-badge"))
      == ["Improving", "Swinging", "Stalled", "Stalled", "Unwatched"]
  })
}

test "a leader asks and withdraws from the list, and reads the defense there" {
  play(() => {
    (kaisa, aino, id) = lab_with_stall()
    tab = kaisa.open_tab("/")
    tab.click("Review")
    tab.click("Ask about Ozone")
    expect tab.has_text(css("dialog"), "It's stalled, with no new best for 3 days. aino will get")
    tab.click("Send the request")
    expect tab.is_visible("Waiting")
    tab.click("Withdraw the request about Ozone")
    expect tab.is_visible("None") and aino.send(Server.requests.to_answer()).is_empty()

    tab.click("Ask about Ozone")
    tab.type("Message (optional)", "On second thoughts")
    tab.click("Send the request")
    expect aino.open_tab("/mine").texts(css(".request p"))
      == ["kaisa asked: stop or defend?", "“On second thoughts”"]
    defend_run(aino, id, "Two more days")
    expect becomes_true(5s, () => tab.is_visible("now: “Two more days”"))
  })
}

test "the list counts an unread run from its start, and warns of one that's creeping" {
  play(() => {
    kaisa = invited("kaisa", :leader)
    id = run_with(invited("aino"), "Ozone", "5 4.999")
    _ = run_with(kaisa, "Neon", "")
    tab = kaisa.open_tab("/review")
    expect tab.texts(css("tbody strong")) == ["14 days", "0 days"]
    expect tab.texts(css("tbody strong + small")) == ["no readings yet", "no readings since"]
    expect tab.texts(css(".forecast.warning")) == ["Over 2 months to go at this pace."]
    expect not tab.screen().contains("last seen")
    expect column(tab, 5) == ["Your own run", "None"] and not tab.is_visible("Ask about Neon")
    tab.click("Ozone")
    expect tab.address() == "/runs/{id}"
  })
}

test "a run that has barely moved is drawn level, and one that fell a thousandfold as steep" {
  play(() => {
    (errors, heights): (Str, Str) = each(
      ("1e-3 9.999e-4 9.998e-4 9.997e-4 9.996e-4", "49.99 50 50 50 50.01"),
      ("1e-2 1e-3 1e-4 5e-5 1e-5", "5 35 65 74.03 95"),
    )
    id = run_with(invited("aino"), "Ozone", errors)
    tab = invited("kaisa", :leader).open_tab("/review")
    start = tab.attribute(css(".sparkline line:first-child"), "y1") else ""
    ends = [1, 2, 3, 4].map(n => tab.attribute(css(".sparkline line:nth-child({n})"), "y2") else "")
    expect "{start} {ends.join(" ")}" == heights

    // A close-up still fills its chart.
    tab.visit("/runs/{id}")
    tab.click("Close-up")
    expect tab.attribute(css(".plot line:last-child"), "y2") == "95"
  })
}

test "a list that's too long for one page goes on to the next" {
  play(() => {
    aino = invited("aino")
    _ = run_with(aino, "Ozone", "5")
    for i in 0..25 { _ = run_with(aino, "Scan {i}", "") }
    tab = invited("kaisa", :leader).open_tab("/review")
    tab.click("Next page")
    expect tab.texts(css("tbody a")) == ["Ozone"]
  })
}

test "a list that's shown ten at a time keeps its pages when it shrinks to 25" {
  play(() => {
    aino = invited("aino")
    ids = List.filled_by(26, i => run_with(aino, "Scan {i}", ""))
    tab = invited("kaisa", :leader).open_tab("/review")
    tab.type("Rows per page", "10")
    stop_run(aino, ids[0])
    expect becomes_true(5s, () => not tab.is_visible("Scan 0"))
    expect tab.count(css("tbody a")) == 10 and tab.is_visible("Next page")
  })
}

test "a researcher isn't offered the list, or given it" {
  play(() => {
    tab = invited("aino").open_tab("/")
    expect not tab.is_visible("Review")
    tab.visit("/review")
    expect tab.is_visible("This is only for group leaders.")
  })
}
