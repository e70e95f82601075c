// A reading that's sent twice in a row is saved once.
import sim
import tasks
import test_tabs { BrowserTab, css }
import server/scenarios { TestClient, wait }
import ../share/figure { figure }
import ../share/readings { Restart, attempt_number, totals }
import ../share/verdict { Label }
import ./account { joined, signed_in }
import ./board
import ./logbook { enter }
import ./main { play, play_on }
import ./runs { run_with }

with scenarios

const already_recorded = "That reading is already recorded."

// Its first three readings are from the last three days, and the restart is today's.
fn restarted_run(owner: TestClient) -> Text {
  run_with(owner, "Ozone", "1e-2 1e-3 4e-3 continued:40:2e-3")
}

fn total_and_label(member: TestClient, id: Str) -> (Int, Label) {
  shown = member.send(Server.board.one(id))
  (totals(shown.readings)[shown.readings.size - 1], shown.label)
}

fn enter_restart(tab: BrowserTab, error: Str, mark: Str) {
  enter(tab, "40", error)
  tab.type("Restart", mark)
}

test "a restart that's recorded on two devices is saved once" with test_tabs {
  play(() => {
    aino = joined("aino")
    id = run_with(aino, "Ozone", "1e-2 1e-3 4e-3", ending: -1)
    (laptop, phone) = (aino.open_tab("/mine"), aino.open_tab("/runs/{id}", browser: "phone"))
    enter_restart(laptop, "2e-3", "Continued where it left off")
    enter_restart(phone, "2e-3", "Continued where it left off")
    laptop.click("Record")
    wait(3s)
    phone.click("Record")
    expect phone.is_visible(already_recorded)

    enter_restart(laptop, "0.002", "New attempt")
    laptop.click("Add a note or an earlier date")
    laptop.type("Note", "More damping")
    laptop.click("Record")
    expect laptop.is_visible(already_recorded)

    saved = aino.send(Server.board.one(id)).readings
    expect saved.size == 4 and attempt_number(saved) == 1
    expect total_and_label(aino, id) == (340, :improving)
    expect aino.send(Server.board.history(id)).map(it => it.change) == [:restarted(saved[3])]
  })
}

test "a restart with another error, count or date is saved" {
  play(() => {
    aino = joined("aino")
    id = restarted_run(aino)
    (delay, step, error, total, label): (Duration, Int, Str, Int, Label) = each(
      (0s, 40, "2.1e-3", 380, :swinging),
      (0s, 41, "2e-3", 381, :stalled),
      (24h, 40, "2e-3", 380, :stalled),
    )
    wait(delay)
    aino.send(Server.logbook.record(id, step, figure(error), restart: :continued))
    expect total_and_label(aino, id) == (total, label)
  })
}

test "only the latest reading is compared" {
  play(() => {
    aino = joined("aino")
    id = restarted_run(aino)
    aino.send(Server.logbook.record(id, 50, figure("3e-3")))
    aino.send(Server.logbook.record(id, 40, figure("2e-3"), restart: :continued))
    expect total_and_label(aino, id) == (390, :swinging)
  })
}

test "a repeat is told why it's refused, even if the original converged the run" {
  play(() => {
    aino = joined("aino")
    (errors, step, error, restart, message): (Str, Int, Str, Restart?, Str) = each(
      ("5 4", 200, "4", some(:new_attempt), already_recorded),
      ("5 continued:40:1e-9", 40, "1e-9", some(:continued), already_recorded),
      ("5 continued:40:4", 40, "4", none, "Steps must rise, unless you mark a restart."),
    )
    id = run_with(aino, "Ozone", errors)
    expect aino.send(Server.logbook.record(id, step, figure(error), restart: restart)) fails e
      and e.message.starts_with(message)
  })
}

test "of several devices that send one restart at once, exactly one is heard" (_seed: sim.Seed) {
  play(() => {
    aino = joined("aino")
    id = run_with(aino, "Ozone", "1e-2 1e-3 4e-3", ending: -1)
    restarting = Server.logbook.record(id, 40, figure("2e-3"), restart: :continued)
    replies = simulate(only: [], () => tasks.map_index(3, _ => aino.post_call(restarting)))
    expect replies.count(reply => reply.status() == 200) == 1
    expect replies.count(reply => reply.contains(already_recorded)) == 2
    expect total_and_label(aino, id) == (340, :improving)
  })
}

// lab_with_repeat/data is the folder that a scene left on the last version that saved repeats.
// Aino recorded the restart of `restarted_run` twice, and Kaisa asked while the relay was down.
pub const lab_with_repeat = embed "lab_with_repeat/"

test "a repeat that's already saved stays until its owner removes it" with test_tabs {
  play_on(lab_with_repeat, () => {
    aino = signed_in("aino")
    id = copy aino.send(Server.board.mine())[0].id
    expect total_and_label(aino, id) == (380, :stalled)

    tab = aino.open_tab("/runs/{id}")
    tab.click("Correct step 40 (total 380)")
    tab.click("Remove reading")
    expect tab.texts(css(".label-badge")) == ["Improving"]
    expect total_and_label(aino, id) == (340, :improving)
  })
}
