// A run's own screen. Its chart, its table and its forms each have a file of tests.
import test_tabs { css }
import server/scenarios { becomes_true }
import ../share/samples { continued_run, figure }
import ./helpers {
  ask_about, column, correct_reading, invited, lab_with_stall, remove_reading, resume_run, run_with,
  stop_run, withdraw_request,
}
import ./logbook
import ./main { play }

with scenarios, test_tabs

test "a run's screen explains its label, and lists and exports its readings" {
  play(() => {
    id = run_with(invited("aino"), "Ozone", "1e-2 2e-4 9e-4 9e-4 3e-4 1e-3", ending: -3)
    tab = invited("bo").open_tab("/")
    tab.click("Ozone")
    expect tab.address() == "/runs/{id}" and not tab.is_visible("Record")
    expect tab.is_visible("No reading for 3 days. It was swinging when last seen.")
    expect tab.texts(css(".stats dd")) == [
      "1×10⁻³",
      "step 600, 3 days ago",
      "2×10⁻⁴",
      "step 200",
      "1×10⁻⁸",
      "7 days",
      "4 readings since",
    ]
    expect column(tab, 2) == ["600", "500", "400", "300", "200", "100"]
    expect column(tab, 3) == ["1×10⁻³", "3×10⁻⁴", "9×10⁻⁴", "9×10⁻⁴", "2×10⁻⁴", "1×10⁻²"]
    expect column(tab, 4) == ["↑ Up", "↓ Down", "→ Level", "↑ Up", "↓ New low", "First"]

    tab.click("Error figure")
    expect column(tab, 3) == ["2×10⁻⁴", "3×10⁻⁴", "9×10⁻⁴", "9×10⁻⁴", "1×10⁻³", "1×10⁻²"]

    tab.click("Close-up")
    expect tab.texts(css(".step-tick")) == ["300", "400", "500", "600"]
    expect tab.texts(css(".error-tick")) == ["3×10⁻⁴", "1×10⁻³"]
    tab.click("Whole run")
    expect tab.count(css(".plot .dot")) == 6
      and tab.attribute(css(".target"), "style") == "top: 95%;"

    tab.click("Download CSV")
    expect tab.downloads()[0].text().contains("2027-02-22,200,2e-4,")
  })
}

test "a run's screen gives each label its reason, and offers the owner what fits it" {
  play(() => {
    (errors, label, reason): (Str, Str, Str) = each(
      ("", "Unwatched", "It has no readings yet."),
      ("5", "Improving", "It has only its first reading so far."),
      ("5 new_attempt:1:6", "Improving", "This attempt has only its first reading so far."),
      ("5 4", "Improving", "It set a new low within its last three readings."),
      ("1 2 3 2", "Swinging", "Its last three readings go up and down, with no new low."),
      ("1 2 3 4", "Stalled", "Its last three readings set no new low."),
      ("5 1e-9", "Converged", "Its error is below the target."),
      ("5 4", "Stopped", "Its owner has stopped it."),
    )
    aino = invited("aino")
    id = run_with(aino, "Ozone", errors)
    if label == "Stopped" { stop_run(aino, id) }
    tab = aino.open_tab("/runs/{id}")
    expect tab.texts(css(".label-badge")) == [label] and tab.is_visible(reason)

    is_running = label is not ("Converged" | "Stopped")
    for part in ["Record", "Mark stopped", "No new best for"] {
      expect tab.is_visible(part) == is_running
    }

    expect tab.is_visible("Resume") == (label == "Stopped")
    expect tab.is_visible("Delete") == (errors == "")
    correction = if errors.contains(":") {
      "Correct step 100 (total 100)"
    } else {
      "Correct step 100"
    }

    expect tab.is_visible(correction) == (errors != "" and label != "Stopped")
  })
}

test "a restarted run's screen, table and CSV give totals and marks" {
  play(() => {
    id = run_with(invited("aino"), "Ozone", "{continued_run} new_attempt:20:1e-2 30:1e-3")
    tab = invited("bo").open_tab("/runs/{id}")
    expect tab.texts(css(".stats dd"))[..4]
      == ["1×10⁻³", "step 30 (total 480), today", "1×10⁻⁵", "step 200 (total 200)"]
    expect column(tab, 2) == ["30", "20", "150", "50", "300", "200", "100"]
    expect column(tab, 3) == ["480", "470", "450", "350", "300", "200", "100"]
    expect column(tab, 5) == [
      "↓ New low", "First New attempt", "↓ Down", "↑ Up Continued", "↑ Up", "↓ New low", "First",
    ]

    tab.click("Download CSV")
    expect tab.downloads()[0].text().lines()[3..] == [
      "2027-02-25,300,2e-5,,300,",
      "2027-02-26,50,3e-5,,350,continued",
      "2027-02-27,150,2e-5,,450,",
      "2027-02-28,20,1e-2,,470,new attempt",
      "2027-03-01,30,1e-3,,480,",
    ]
  })
}

test "a second attempt that was continued is judged, paced and drawn as one" {
  play(() => {
    aino = invited("aino")
    errors = "1e-1 1e-2 new_attempt:50:1 100:1e-1 continued:20:1e-2 40:1e-3 60:1e-4"
    tab = aino.open_tab("/runs/{run_with(aino, "Ozone", errors)}")
    expect tab.texts(css(".label-badge, .attempt")) == ["Improving", "Attempt 2"]
    expect tab.is_visible("About 4 days to go at this pace.")
    expect tab.is_visible("step 60 (total 360), today") and tab.is_visible("Error by total steps")
    tab.click("Close-up")
    expect tab.texts(css(".step-tick")) == ["300", "320", "340", "360"]
    expect tab.count(css(".plot .restart")) == 1 and tab.count(css(".plot line")) == 3
  })
}

test "a run that loses its only mark shows no totals, but its history names readings in full" {
  play(() => {
    aino = invited("aino")
    id = run_with(aino, "Ozone", "5 4 continued:50:3")
    remove_reading(aino, id, 2)
    correct_reading(aino, id, 1, (edit it) => { it.note = "Damped" })
    tab = aino.open_tab("/runs/{id}")
    expect tab.is_visible("Error by step") and not tab.is_visible("Total")
    expect tab.is_visible("step 200, yesterday")
    expect tab.texts(css(".history p")).last()
      == "Changed the note on 4 at step 200 (Feb 28, 2027) from nothing to “Damped”"
  })
}

// Each of these takes away what a dialog is about, and can be undone.
type Interruption = removal | new_step | stop | withdrawal

test "a dialog that closes because its subject has gone stays closed when that's back" {
  play(() => {
    (kaisa, aino, id) = lab_with_stall()
    ask_about(kaisa, id)
    (button, interruption): (Str, Interruption) = each(
      ("Correct step 400", :removal),
      ("Correct step 400", :new_step),
      ("Mark stopped", :stop),
      ("Defend it", :withdrawal),
      ("Stop it", :withdrawal),
    )
    tab = aino.open_tab("/runs/{id}")
    tab.click(button)
    expect tab.count(css("dialog")) == 1

    match interruption {
      :removal => remove_reading(aino, id, 3)
      :new_step => correct_reading(aino, id, 3, (edit it) => { it.step = 450 })
      :stop => stop_run(aino, id)
      :withdrawal => withdraw_request(kaisa, id)
    }

    expect becomes_true(5s, () => tab.count(css("dialog")) == 0)
    match interruption {
      :removal => aino.send(Server.logbook.record(id, 400, figure("4")))
      :new_step => correct_reading(aino, id, 3, (edit it) => { it.step = 400 })
      :stop => resume_run(aino, id)
      :withdrawal => ask_about(kaisa, id)
    }

    expect becomes_true(5s, () => tab.is_visible(button))
    expect tab.count(css("dialog")) == 0
  })
}
