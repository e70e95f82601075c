// Correcting or removing a reading through the page, and what the run's history then says.
import test_tabs { css }
import server/scenarios { wait }
import ../share/samples { continued_run, figure }
import ./helpers {
  correct_reading, enter_reading, invited, readings_of, remove_reading, run_with, steps_of,
}
import ./logbook
import ./main { play }

with scenarios, test_tabs

test "mending a mistyped exponent puts the run back, and shows in its history" {
  play(() => {
    aino = invited("aino")
    id = run_with(aino, "Ozone", "1e-3 2e-3 3e-3 4e-13")
    tab = aino.open_tab("/runs/{id}")
    tab.click("Correct step 400")
    tab.type("Error at that step", "4e-3")
    tab.type("Step", "410")
    tab.click("Save")
    expect tab.texts(css(".label-badge")) == ["Stalled"] and tab.count(css("dialog")) == 0
    tab.click("Correct step 200")
    tab.click("Remove reading")
    expect steps_of(aino, id) == [100, 300, 410]

    other = invited("bo").open_tab("/runs/{id}")
    expect not other.is_visible("Correct step 100")
    expect other.texts(css(".history p")) == [
      "Corrected 4×10⁻¹³ at step 400 (Mar 1, 2027) to 4×10⁻³ at step 410 (Mar 1, 2027)",
      "Removed 2×10⁻³ at step 200 (Feb 27, 2027)",
    ]
  })
}

test "the history tells a changed figure from a changed note, and dates each" {
  play(() => {
    aino = invited("aino")
    tab = aino.open_tab("/runs/{run_with(aino, "Ozone", "5")}")
    for (field, text) in [("Note (optional)", "More damping"), ("Error at that step", "4")] {
      tab.click("Correct step 100")
      tab.type(field, text)
      tab.click("Save")
      wait(1m)
    }

    expect tab.texts(css(".history p")) == [
      "Changed the note at step 100 from nothing to “More damping”",
      "Corrected 5 at step 100 (Mar 1, 2027) to 4 at step 100 (Mar 1, 2027)",
    ]
    times = tab.texts(css(".history small"))
    expect times[0].contains("9:00") and times[1].contains("9:01")
  })
}

test "a note that's rewritten along with its figure can still be read" {
  play(() => {
    aino = invited("aino")
    id = run_with(aino, "Ozone", "")
    aino.send(Server.logbook.record(id, 100, figure("5"), note: "Looks stuck"))
    tab = aino.open_tab("/runs/{id}")
    tab.click("Correct step 100")
    expect tab.is_visible("The run's history will show what it was before.")
    tab.type("Error at that step", "4")
    tab.type("Note (optional)", "Going well")
    tab.click("Save")
    expect tab.has_text(css(".history"), "Looks stuck")
  })
}

test "an owner corrects a mark, and the label and the history follow" {
  play(() => {
    aino = invited("aino")
    tab = aino.open_tab("/runs/{run_with(aino, "Ozone", continued_run)}")
    expect tab.texts(css(".label-badge")) == ["Swinging"] and tab.is_visible("3 days")
    tab.click("Correct step 50 (total 350)")
    expect tab.value("Restart mark") == "continued"
    tab.type("Restart mark", "No restart")
    tab.click("Save")
    expect tab.has_text(css(".field-error"), "The reading before is at step 300.")
    tab.type("Restart mark", "New attempt")
    tab.click("Save")
    expect tab.texts(css(".label-badge")) == ["Improving"] and tab.is_visible("3 days")

    tab.click("Correct step 50 (total 350)")
    tab.click("Remove reading")
    expect tab.texts(css(".history p"))[1..] == [
      "Changed the restart mark from “continued” to “new attempt” on 3×10⁻⁵ at step 50 (Feb 28, 2027)",
      "Removed 3×10⁻⁵ at step 50 (Feb 28, 2027), marked “new attempt”",
      "Changed the restart mark from nothing to “new attempt” on 2×10⁻⁵ at step 150 (Mar 1, 2027)",
    ]
  })
}

// ## Left open while the run changes

test "a correction that was left open doesn't come back over a new reading" {
  play(() => {
    aino = invited("aino")
    id = run_with(aino, "Ozone", "5 4")
    tab = aino.open_tab("/runs/{id}")
    tab.click("Correct step 200")
    remove_reading(aino, id, 1)
    wait(3s)
    enter_reading(tab, "200", "3")
    tab.click("Record")
    expect steps_of(aino, id) == [100, 200] and tab.count(css("dialog")) == 0
  })
}

test "an open correction stays with its reading while its total and its twins change" {
  play(() => {
    aino = invited("aino")
    id = run_with(aino, "Ozone", "100:5 continued:100:4 continued:100:3")
    tab = aino.open_tab("/runs/{id}")
    tab.click("Correct step 100 (total 200)")
    tab.type("Note (optional)", "This one")
    correct_reading(aino, id, 0, (edit it) => { it.step = 50 })
    remove_reading(aino, id, 2)
    wait(3s)
    tab.click("Save")
    expect readings_of(aino, id).map(it => it.note) == ["", "This one"]
    expect tab.is_visible(
      "Changed the note on 4 at step 100 (Feb 28, 2027) from nothing to “This one”"
    )
  })
}
