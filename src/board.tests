import test_tabs { css }
import server/scenarios { becomes_true, wait }
import ../share/samples { figure }
import ./helpers {
  ask_about, column, correct_reading, details, fill_lab, invited, lab_with_stall, remove_reading,
  resume_run, run_with, stop_run, withdraw_request,
}
import ./logbook
import ./main { play }
import ./runs

with scenarios, test_tabs

test "the board shows each running calculation's label and figures" {
  play(() => {
    (aino, bo) = (invited("aino"), invited("bo"))
    fill_lab(aino, bo)
    tab = bo.open_tab("/")
    expect tab.is_visible("5 calculations running")
    expect tab.texts(css(".tally strong")) == ["1", "1", "2", "1", "0"]
    expect tab.texts(css(".run-card h2")) == ["Ozone", "Ferrocene", "Caffeine", "Benzene", "Water"]
    expect tab.texts(css(".label-badge"))
      == ["Improving", "Swinging", "Stalled", "Unwatched", "Stalled"]
    expect [1, 2, 3, 4].map(n => tab.name_of(css(".run-card:nth-child({n}) .chart"))) == [
      "It set a new low within its last three readings.",
      "Its last three readings go up and down, with no new low.",
      "Its last three readings set no new low.",
      "No reading for 5 days. It was improving when last seen.",
    ]
    expect tab.texts(css(".forecast")) == ["About 2 days to go at this pace."]

    tab.click(css(".tally.is-stalled"))
    expect tab.texts(css(".run-card h2")) == ["Caffeine", "Water"]
    tab.type("Search", "BO")
    expect tab.texts(css(".run-card dt")) == ["Latest, yesterday", "Best, 4 days ago"]
    expect tab.texts(css(".run-card dd")) == ["4×10⁻³", "1×10⁻³"]
    tab.type("Search", "xenon")
    expect tab.is_visible("No run matches.")
  })
}

test "a search needs all of its words, and the tallies follow it" {
  play(() => {
    (aino, bo) = (invited("aino"), invited("bo"))
    fill_lab(aino, bo)
    _ = bo.send(Server.runs.start(Details { ..details("Neon"), method: "CCSD", place: "LUMI" }))
    tab = aino.open_tab("/")
    for search in ["neon", "ccsd", "lumi", "bo ccsd"] {
      tab.type("Search", search)
      expect tab.texts(css(".run-card h2")) == ["Neon"] and tab.is_visible("bo · CCSD")
      expect tab.texts(css(".tally strong")) == ["0", "0", "0", "1", "0"]
    }

    tab.click(css(".tally.is-stalled"))
    expect tab.is_visible("No run matches.")
    tab.click(css(".tally.is-stalled"))
    expect tab.texts(css(".run-card h2")) == ["Neon"]
  })
}

test "an open board follows other people's readings, and draws them" {
  play(() => {
    (aino, tab) = (invited("aino"), invited("bo").open_tab("/"))
    expect tab.has_text(css(".empty"), "Nothing is running.")
    id = run_with(aino, "Ozone", "1e-5 1e-2 1e-4")
    aino.send(Server.logbook.record(id, 400, figure("1e-3")))
    expect becomes_true(5s, () => tab.texts(css(".label-badge")) == ["Swinging"])
    expect tab.count(css(".dot")) == 4 and tab.count(css(".dot.new-low")) == 1
    expect tab.attribute(css(".dot.new-low"), "style") == "left: 5%; top: 50%;"
    expect tab.attribute(css(".target"), "style") == "top: 95%;"
    expect tab.attribute(css(".judged"), "style") == "left: 32.5%;"
    expect tab.attribute(css(".error-tick", text: "10⁻³"), "style") == "top: 20%;"
    expect tab.attribute(css(".step-tick", text: "200"), "style") == "left: 35%;"
    last_line = ["x1", "y1", "x2", "y2"].map(
      name => tab.attribute(css(".plot line:last-child"), name) else ""
    )
    expect last_line == ["65", "35", "95", "20"]
  })
}

test "a run's screen explains its label, and lists and exports its readings" {
  play(() => {
    id = run_with(invited("aino"), "Ozone", "1e-2 2e-4 9e-4 9e-4 3e-4 1e-3", ending: -3)
    tab = invited("bo").open_tab("/")
    tab.click("Ozone")
    expect tab.address() == "/runs/{id}" and not tab.is_visible("Record")
    expect tab.is_visible("No reading for 3 days. It was swinging when last seen.")
    expect tab.texts(css(".stats dd")) == [
      "1×10⁻³",
      "step 600, 3 days ago",
      "2×10⁻⁴",
      "step 200",
      "1×10⁻⁸",
      "7 days",
      "4 readings since",
    ]
    expect column(tab, 2) == ["600", "500", "400", "300", "200", "100"]
    expect column(tab, 3) == ["1×10⁻³", "3×10⁻⁴", "9×10⁻⁴", "9×10⁻⁴", "2×10⁻⁴", "1×10⁻²"]
    expect column(tab, 4) == ["↑ Up", "↓ Down", "→ Level", "↑ Up", "↓ New low", "First"]

    tab.click("Error figure")
    expect column(tab, 3) == ["2×10⁻⁴", "3×10⁻⁴", "9×10⁻⁴", "9×10⁻⁴", "1×10⁻³", "1×10⁻²"]

    tab.click("Close-up")
    expect tab.texts(css(".step-tick")) == ["300", "400", "500", "600"]
    expect tab.texts(css(".error-tick")) == ["3×10⁻⁴", "1×10⁻³"]
    tab.click("Whole run")
    expect tab.count(css(".plot .dot")) == 6
      and tab.attribute(css(".target"), "style") == "top: 95%;"

    tab.click("Download CSV")
    expect tab.downloads()[0].text().contains("2027-02-22,200,2e-4,")
  })
}

test "a run's screen gives each label its reason, and offers the owner what fits it" {
  play(() => {
    (errors, label, reason): (Str, Str, Str) = each(
      ("", "Unwatched", "It has no readings yet."),
      ("5", "Improving", "It has only its first reading so far."),
      ("5 new_attempt:1:6", "Improving", "This attempt has only its first reading so far."),
      ("5 4", "Improving", "It set a new low within its last three readings."),
      ("1 2 3 2", "Swinging", "Its last three readings go up and down, with no new low."),
      ("1 2 3 4", "Stalled", "Its last three readings set no new low."),
      ("5 1e-9", "Converged", "Its error is below the target."),
      ("5 4", "Stopped", "Its owner has stopped it."),
    )
    aino = invited("aino")
    id = run_with(aino, "Ozone", errors)
    if label == "Stopped" { stop_run(aino, id) }
    tab = aino.open_tab("/runs/{id}")
    expect tab.texts(css(".label-badge")) == [label] and tab.is_visible(reason)

    is_running = label is not ("Converged" | "Stopped")
    for part in ["Record", "Mark stopped", "No new best for"] {
      expect tab.is_visible(part) == is_running
    }

    expect tab.is_visible("Resume") == (label == "Stopped")
    expect tab.is_visible("Delete") == (errors == "")
    correction = if errors.contains(":") {
      "Correct step 100 (total 100)"
    } else {
      "Correct step 100"
    }

    expect tab.is_visible(correction) == (errors != "" and label != "Stopped")
  })
}

test "a reading's date and note reach the chart, the table and the CSV" {
  play(() => {
    aino = invited("aino")
    id = run_with(aino, "Ozone", "5", ending: -2)
    aino.send(Server.logbook.record(id, 250, figure("4e-3"), note: "Lisää, kiitos"))
    tab = aino.open_tab("/runs/{id}")
    expect tab.is_visible("step 250, today") and tab.is_visible("aino · started Feb 15, 2027")
    expect tab.attribute(css(".plot .dot:last-child"), "data-tip") == "4×10⁻³ at step 250, Mar 1"
    expect column(tab, 1) == ["2027-03-01", "2027-02-27"]
    expect column(tab, 5) == ["Lisää, kiitos", ""]

    tab.click("Download CSV")
    expect tab.downloads()[0].body.starts_with("\u{feff}")
    expect tab.downloads()[0].text().lines() == [
      "date,step,error,note,total,restart",
      "2027-02-27,100,5e0,,100,",
      `2027-03-01,250,4e-3,"Lisää, kiitos",250,`,
    ]
  })
}

test "a long run's first reading is on the table's last page" {
  play(() => {
    aino = invited("aino")
    id = run_with(aino, "Ozone", "5")
    for step in 101..=125 { aino.send(Server.logbook.record(id, step, figure("5"))) }
    tab = aino.open_tab("/runs/{id}")
    tab.click("Next page")
    expect column(tab, 2) == ["100"]
  })
}

type PagedTable = readings | review | archive

test "every row of a table can be reached as the table shrinks, whatever the size of its pages" {
  set_time_limit(2m)
  play(() => {
    (aino, kaisa) = (invited("aino"), invited("kaisa", :leader))
    ids = List.filled_by(26, i => run_with(aino, "Scan {i}", "5"))
    for step in 101..=125 { aino.send(Server.logbook.record(ids[0], step, figure("5"))) }
    kind = PagedTable.all[each(0..PagedTable.all.size)]
    if kind is :archive {
      for id in ids { stop_run(aino, id) }
    }

    tab = kaisa.open_tab(if kind is :readings { "/runs/{ids[0]}" } else { "/{kind.name}" })
    tab.type("Rows per page", each("10", "25", "100"))
    match kind {
      :readings => remove_reading(aino, ids[0], 0)
      :review => stop_run(aino, ids[0])
      :archive => resume_run(aino, ids[0])
    }

    wait(3s)
    var reached = Set.of(tab.texts(css("tbody tr")))
    while tab.is_visible("Next page") and not tab.is_disabled("Next page") {
      tab.click("Next page")
      for row in tab.texts(css("tbody tr")) { reached.add(row) }
    }

    expect reached.size == 25
  })
}

// Each of these takes away what a dialog is about, and can be undone.
type Interruption = removal | new_step | stop | withdrawal

test "a dialog that closes because its subject has gone stays closed when that's back" {
  play(() => {
    (kaisa, aino, id) = lab_with_stall()
    ask_about(kaisa, id)
    (button, interruption): (Str, Interruption) = each(
      ("Correct step 400", :removal),
      ("Correct step 400", :new_step),
      ("Mark stopped", :stop),
      ("Defend it", :withdrawal),
      ("Stop it", :withdrawal),
    )
    tab = aino.open_tab("/runs/{id}")
    tab.click(button)
    expect tab.count(css("dialog")) == 1

    match interruption {
      :removal => remove_reading(aino, id, 3)
      :new_step => correct_reading(aino, id, 3, (edit it) => { it.step = 450 })
      :stop => stop_run(aino, id)
      :withdrawal => withdraw_request(kaisa, id)
    }

    expect becomes_true(5s, () => tab.count(css("dialog")) == 0)
    match interruption {
      :removal => aino.send(Server.logbook.record(id, 400, figure("4")))
      :new_step => correct_reading(aino, id, 3, (edit it) => { it.step = 400 })
      :stop => resume_run(aino, id)
      :withdrawal => ask_about(kaisa, id)
    }

    expect becomes_true(5s, () => tab.is_visible(button))
    expect tab.count(css("dialog")) == 0
  })
}
