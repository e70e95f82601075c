// Recording a reading through the page. The server's rules for one are tested in logbook.tests.
import test_tabs { BrowserTab, css }
import server/scenarios { wait }
import ../share/readings { Reading, attempt_number }
import ../share/samples { day, figure }
import ./board
import ./helpers {
  card_titles, enter_reading, invited, outline, readings_of, run_with, steps_of, total_and_label,
}
import ./main { play }

with scenarios, test_tabs

test "a researcher sees what a reading will do, and then records it" {
  play(() => {
    aino = invited("aino")
    _ = (
      run_with(aino, "Ozone", "1e-4 3e-4 2e-4", ending: -1),
      run_with(invited("bo"), "Neon", "5"),
    )
    tab = aino.open_tab("/mine")
    expect card_titles(tab) == ["Ozone"] and tab.is_visible("1 run needs today's reading")
    enter_reading(tab, "400", "0,00009")
    expect tab.is_visible("9×10⁻⁵ sets a new best. The run will be improving.")
    enter_reading(tab, "400", "0.25D-03")
    expect tab.is_visible("2.5×10⁻⁴ sets no new low. The run will be swinging.")
    tab.click("Record")
    expect tab.texts(css(".label-badge")) == ["Swinging"] and tab.value("Error") == ""
    expect tab.is_visible("Today's reading is in") and tab.is_visible("Nothing more to enter today")
  })
}

test "the preview knows a tie and the target, and starts afresh after a save" {
  play(() => {
    aino = invited("aino")
    _ = run_with(aino, "Ozone", "5 4", ending: -5)
    tab = aino.open_tab("/mine")
    expect tab.attribute("Step count", "placeholder") == "over 200"
    enter_reading(tab, "300", "4")
    tab.click("Add a note or an earlier date")
    tab.type("Date, if not today", "2027-02-26")
    if each(false, true) { tab.reload() }
    expect tab.is_visible("4 sets no new low. The run will be unwatched.")
    tab.click("Record")
    expect not tab.screen().contains("The run will be")

    enter_reading(tab, "400", "1e-8")
    expect tab.is_visible("1×10⁻⁸ sets a new best. The run will be improving.")
    enter_reading(tab, "400", "9.9e-9")
    expect tab.is_visible("9.9×10⁻⁹ sets a new best. The run will be converged.")
  })
}

test "the preview reads a power of ten however it's written, from 1e-30 to 1e30" {
  play(() => {
    aino = invited("aino")
    id = run_with(aino, "Ozone", "1e-2 1e-3")
    tab = aino.open_tab("/mine")
    improving = "3.2×10⁻⁵ sets a new best. The run will be improving."
    previews: [(Str, Str)] = [
      ("3.2*10^-5", improving),
      ("3,2·10^-5", improving),
      ("3.2 x 10^-5", improving),
      ("1e30", "1×10³⁰ sets no new low. The run will be improving."),
      ("1e-30", "1×10⁻³⁰ sets a new best. The run will be converged."),
    ]
    for (typed, preview) in previews {
      enter_reading(tab, "300", typed)
      expect tab.is_visible(preview)
    }

    enter_reading(tab, "300", "1e31")
    expect not tab.screen().contains("The run will be")
    tab.click("Record")
    expect tab.has_text(css(".field-error"), "must be a figure above zero")
    expect steps_of(aino, id) == [100, 200]
  })
}

test "a step that doesn't rise is explained at its field, and the typing stays" {
  play(() => {
    aino = invited("aino")
    id = run_with(aino, "Ozone", "5", ending: -4)
    tab = aino.open_tab("/mine")
    enter_reading(tab, "100", "4")
    tab.click("Add a note or an earlier date")
    tab.type("Note", "More damping")
    tab.type("Date, if not today", "2027-02-26")
    expect tab.is_visible("4 sets a new best. The run will be unwatched.")
    tab.type("Date, if not today", "2027-02-28")
    tab.click("Record")
    expect tab.texts(css(".field-error"))
      == ["Steps must rise, unless you mark a restart. The reading before is at step 100."]
    tab.type("Step count", "101")
    tab.click("Record")
    saved = copy readings_of(aino, id)[1]
    expect saved
      == Reading { id: saved.id, step: 101, error: figure("4"), day: day(-1), note: "More damping" }
    expect tab.is_visible("Today's reading is due")
  })
}

test "a reading is recorded once, whatever the network does" {
  play(() => {
    aino = invited("aino")
    id = run_with(aino, "Ozone", "5")
    tab = aino.open_tab("/mine")
    enter_reading(tab, "200", "4")
    tab.set_network(each(:lost_request(1), :lost_reply(1), :repeat(5s)))
    tab.click("Record")
    wait(45s)
    expect steps_of(aino, id) == [100, 200]
    expect tab.value("Error") == "" and tab.count(css(".field-error")) == 0
  })
}

// ## Restarts

test "the preview follows the chosen mark, which clears once it's saved" {
  play(() => {
    aino = invited("aino")
    id = run_with(aino, "Ozone", "1e-5 2e-5 3e-5 4e-5", ending: -1)
    tab = aino.open_tab(if each(true, false) { "/mine" } else { "/runs/{id}" })
    enter_reading(tab, "10", "1e-1")
    tab.click("Record")
    expect tab.has_text(css(".field-error"), "unless you mark a restart")

    tab.type("Restart", "Continued where it left off")
    expect tab.is_visible("1×10⁻¹ sets no new low. The run will be stalled.")
    tab.type("Restart", "New attempt")
    expect tab.attribute("Step count", "placeholder") == "1 or more"
    enter_reading(tab, "10", "5e-9")
    expect tab.is_visible("5×10⁻⁹ sets a new best. The run will be converged.")
    enter_reading(tab, "10", "1e-1")
    if each(false, true) { tab.reload() }
    expect tab.is_visible(
      "1×10⁻¹ sets a new low for this attempt, but no new best. The run will be improving."
    )
    tab.click("Record")
    expect tab.value("Restart") == "" and tab.attribute("Step count", "placeholder") == "over 10"

    enter_reading(tab, "20", "2e-1")
    expect tab.is_visible("2×10⁻¹ sets no new low. The run will be improving.")
    tab.click("Record")
    expect outline(aino, id) == "100 200 300 400 new_attempt:410 420"
  })
}

test "a later reading is offered no restart, or either kind" {
  play(() => {
    aino = invited("aino")
    tab = aino.open_tab("/runs/{run_with(aino, "Ozone", "5")}")
    expect tab.texts(css("select[name=restart] option"))
      == ["No restart", "Continued where it left off", "New attempt"]
  })
}

test "a first reading isn't offered a mark" {
  play(() => {
    aino = invited("aino")
    id = run_with(aino, "Ozone", "")
    tab = aino.open_tab("/mine")
    expect tab.count(css("select")) == 0
    enter_reading(tab, "10", "5")
    tab.click("Record")
    expect outline(aino, id) == "10" and tab.value("Restart") == ""
  })
}

test "a restart is recorded once, whatever the network does" {
  play(() => {
    aino = invited("aino")
    id = run_with(aino, "Ozone", "5")
    tab = aino.open_tab("/mine")
    enter_reading(tab, "50", "4")
    tab.type("Restart", "Continued where it left off")
    tab.set_network(each(:lost_request(1), :lost_reply(1), :repeat(5s)))
    tab.click("Record")
    wait(45s)
    expect outline(aino, id) == "100 continued:150"
      and aino.send(Server.board.history(id)).size == 1
  })
}

fn enter_restart(tab: BrowserTab, error: Str, mark: Str) {
  enter_reading(tab, "40", error)
  tab.type("Restart", mark)
}

test "a restart that's recorded on two devices is saved once" {
  play(() => {
    aino = invited("aino")
    id = run_with(aino, "Ozone", "1e-2 1e-3 4e-3", ending: -1)
    (laptop, phone) = (aino.open_tab("/mine"), aino.open_tab("/runs/{id}", browser: "phone"))
    enter_restart(laptop, "2e-3", "Continued where it left off")
    enter_restart(phone, "2e-3", "Continued where it left off")
    laptop.click("Record")
    wait(3s)
    phone.click("Record")
    expect phone.is_visible("That reading is already recorded.")

    enter_restart(laptop, "0.002", "New attempt")
    laptop.click("Add a note or an earlier date")
    laptop.type("Note", "More damping")
    laptop.click("Record")
    expect laptop.is_visible("That reading is already recorded.")

    saved = readings_of(aino, id)
    expect saved.size == 4 and attempt_number(saved) == 1
    expect total_and_label(aino, id) == (340, :improving)
    expect aino.send(Server.board.history(id)).map(it => it.change) == [:restarted(saved[3])]
  })
}
