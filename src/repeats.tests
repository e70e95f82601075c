// A reading that's sent twice in a row is saved once.
import sim
import tasks
import server/scenarios { TestClient, wait }
import ../share/readings { Restart }
import ../share/samples { figure }
import ../share/verdict { Label }
import ./helpers { invited, run_with, total_and_label }
import ./logbook
import ./main { play }

with scenarios

const already_recorded = "That reading is already recorded."

// Its first three readings are from the last three days, and the restart is today's.
fn restarted_run(owner: TestClient) -> Text {
  run_with(owner, "Ozone", "1e-2 1e-3 4e-3 continued:40:2e-3")
}

test "a restart with another error, count or date is saved" {
  play(() => {
    aino = invited("aino")
    id = restarted_run(aino)
    (delay, step, error, total, label): (Duration, Int, Str, Int, Label) = each(
      (0s, 40, "2.1e-3", 380, :swinging),
      (0s, 41, "2e-3", 381, :stalled),
      (24h, 40, "2e-3", 380, :stalled),
    )
    wait(delay)
    aino.send(Server.logbook.record(id, step, figure(error), restart: :continued))
    expect total_and_label(aino, id) == (total, label)
  })
}

test "only the latest reading is compared" {
  play(() => {
    aino = invited("aino")
    id = restarted_run(aino)
    aino.send(Server.logbook.record(id, 50, figure("3e-3")))
    aino.send(Server.logbook.record(id, 40, figure("2e-3"), restart: :continued))
    expect total_and_label(aino, id) == (390, :swinging)
  })
}

test "a repeat is told why it's refused, even if the original converged the run" {
  play(() => {
    aino = invited("aino")
    (errors, step, error, restart, message): (Str, Int, Str, Restart?, Str) = each(
      ("5 4", 200, "4", some(:new_attempt), already_recorded),
      ("5 continued:40:1e-9", 40, "1e-9", some(:continued), already_recorded),
      ("5 continued:40:4", 40, "4", none, "Steps must rise, unless you mark a restart."),
    )
    id = run_with(aino, "Ozone", errors)
    expect aino.send(Server.logbook.record(id, step, figure(error), restart: restart)) fails e
      and e.message.starts_with(message)
  })
}

test "of several devices that send one restart at once, exactly one is heard" (_seed: sim.Seed) {
  play(() => {
    aino = invited("aino")
    id = run_with(aino, "Ozone", "1e-2 1e-3 4e-3", ending: -1)
    restarting = Server.logbook.record(id, 40, figure("2e-3"), restart: :continued)
    replies = simulate(only: [], () => tasks.map_index(3, _ => aino.post_call(restarting)))
    expect replies.count(reply => reply.status() == 200) == 1
    expect replies.count(reply => reply.contains(already_recorded)) == 2
    expect total_and_label(aino, id) == (340, :improving)
  })
}
