// The charts as they're drawn. site/src/plot.tests checks where their points go.
import test_tabs { css }
import server/scenarios { becomes_true }
import ../share/samples { figure }
import ./helpers { correct_reading, invited, run_with }
import ./logbook
import ./main { play }

with scenarios, test_tabs

test "an open board follows other people's readings, and draws them" {
  play(() => {
    (aino, tab) = (invited("aino"), invited("bo").open_tab("/"))
    expect tab.has_text(css(".empty"), "Nothing is running.")
    id = run_with(aino, "Ozone", "1e-5 1e-2 1e-4")
    aino.send(Server.logbook.record(id, 400, figure("1e-3")))
    expect becomes_true(5s, () => tab.texts(css(".label-badge")) == ["Swinging"])
    expect tab.count(css(".dot")) == 4 and tab.count(css(".dot.new-low")) == 1
    expect tab.attribute(css(".dot.new-low"), "style") == "left: 5%; top: 50%;"
    expect tab.attribute(css(".target"), "style") == "top: 95%;"
    expect tab.attribute(css(".judged"), "style") == "left: 32.5%;"
    expect tab.attribute(css(".error-tick", text: "10⁻³"), "style") == "top: 20%;"
    expect tab.attribute(css(".step-tick", text: "200"), "style") == "left: 35%;"
    last_line = ["x1", "y1", "x2", "y2"].map(
      name => tab.attribute(css(".plot line:last-child"), name) else ""
    )
    expect last_line == ["65", "35", "95", "20"]
  })
}

test "a run that has barely moved is drawn level, and one that fell a thousandfold as steep" {
  play(() => {
    (errors, heights): (Str, Str) = each(
      ("1e-3 9.999e-4 9.998e-4 9.997e-4 9.996e-4", "49.99 50 50 50 50.01"),
      ("1e-2 1e-3 1e-4 5e-5 1e-5", "5 35 65 74.03 95"),
    )
    id = run_with(invited("aino"), "Ozone", errors)
    tab = invited("kaisa", :leader).open_tab("/review")
    start = tab.attribute(css(".sparkline line:first-child"), "y1") else ""
    ends = [1, 2, 3, 4].map(n => tab.attribute(css(".sparkline line:nth-child({n})"), "y2") else "")
    expect "{start} {ends.join(" ")}" == heights

    // A close-up still fills its chart.
    tab.visit("/runs/{id}")
    tab.click("Close-up")
    expect tab.attribute(css(".plot line:last-child"), "y2") == "95"
  })
}

// ## Restarts

test "each chart shows the restarts, and no line joins one attempt to the next" {
  play(() => {
    id = run_with(invited("aino"), "Ozone", "100:5 continued:100:4 new_attempt:100:9 200:8")
    (address, chart): (Text, Str) =
      each((Text("/"), ".plot"), (Text("/runs/{id}"), ".plot"), (Text("/review"), ".sparkline"))
    tab = invited("kaisa", :leader).open_tab(address)
    expect tab.count(css("{chart} .restart")) == 2 and tab.count(css("{chart} line")) == 2
    expect tab.attribute(css("{chart} .continued"), "style") == "left: 35%;"
    expect tab.attribute(css("{chart} .new_attempt"), "style") == "left: 65%;"
    expect tab.attribute(css("{chart} line:first-child"), "x2") == "35"
    expect tab.attribute(css("{chart} line:last-child"), "x1") == "65"
    expect tab.count(css("{chart} .judged")) == 0
  })
}

test "the close-up stays within the current attempt" {
  play(() => {
    aino = invited("aino")
    id = run_with(aino, "Ozone", "5 4 3 new_attempt:10:9 20:8")
    tab = aino.open_tab("/runs/{id}")
    expect tab.texts(css(".key li"))[3..] == ["Continued", "New attempt"]
    expect tab.attribute(css(".plot .dot:last-child"), "data-tip")
      == "8 at step 20 (total 320), Mar 1"
    tab.click("Close-up")
    expect tab.texts(css(".step-tick")) == ["310", "320"]
    correct_reading(aino, id, 3, (edit it) => { it.restart = :continued })
    expect becomes_true(5s, () => tab.count(css(".plot .dot")) == 4)
  })
}

test "a small chart has a dot for each attempt that's too short for a line" {
  play(() => {
    _ = run_with(invited("aino"), "Ozone", "5 new_attempt:1:4 2:3 new_attempt:1:6")
    expect invited("kaisa", :leader).open_tab("/review").count(css(".sparkline .dot")) == 2
  })
}
