// A run is followed through its restarts, from recording one to mending it.
import calls { Edit, Seen }
import sim
import tasks
import server/scenarios { TestClient }
import ../share/readings { Reading, Restart }
import ../share/samples { continued_run, figure, second_attempt_run }
import ./board
import ./helpers {
  correct_reading, invited, outline, readings_of, remove_reading, run_with, signed_in, stop_run,
}
import ./logbook
import ./main { play }

with scenarios

// Its last three readings differ only in their ids. Recording can't do that, but correcting can.
fn run_with_twins(owner: TestClient) -> Text {
  id = run_with(owner, "Ozone", "5")
  for at in 1..=3 {
    owner.send(Server.logbook.record(id, 100, figure("6"), restart: :continued))
    correct_reading(owner, id, at, (edit it) => { it.error = figure("5") })
  }

  id
}

const too_large = "That would take the run's total past a trillion steps."

test "only a marked count may fall, and not to 0" {
  play(() => {
    (aino, restart) = (invited("aino"), Restart.all[each(0..2)])
    id = run_with(aino, "Ozone", second_attempt_run)
    expect aino.send(Server.logbook.record(id, 100, figure("1e-5"))) fails e
      and e.message
        == "Steps must rise, unless you mark a restart. The reading before is at step 400."
    expect aino.send(Server.logbook.record(id, 0, figure("1e-5"), restart: restart)) fails e
      and e.message == "After a restart, the step count must be at least 1."
    aino.send(Server.logbook.record(id, 1, figure("1e-5"), restart: restart))
    expect outline(aino, id) == "100 200 300 400 new_attempt:500 600 700 800 {restart.name}:801"
  })
}

test "a mark is refused on a first reading, from anyone but the owner, and on a stopped run" {
  play(() => {
    aino = invited("aino")
    (empty, id) = (run_with(aino, "Ozone", ""), run_with(aino, "Ozone", second_attempt_run))
    expect aino.send(Server.logbook.record(empty, 5, figure("1"), restart: :continued)) fails e
      and e.message == "A run's first reading can't be marked as a restart."
    expect correct_reading(aino, id, 0, (edit it) => { it.restart = :new_attempt }) fails e
      and e.message == "A run's first reading can't be marked as a restart."

    restarting = Server.logbook.record(id, 5, figure("1"), restart: :new_attempt)
    for other in [invited("bo"), invited("kaisa", :leader), signed_in("admin")] {
      expect other.send(restarting) fails e and e.kind is :forbidden
      expect correct_reading(other, id, 1, (edit it) => { it.restart = :continued }) fails e
        and e.kind is :forbidden
    }

    stop_run(aino, id)
    expect aino.send(restarting) fails e and e.message == "This run has been stopped."
    expect correct_reading(aino, id, 1, (edit it) => { it.restart = :continued }) fails e
      and e.message == "Resume this run to change its readings."
  })
}

test "no total passes a trillion, by a new reading or by a correction of any" {
  play(() => {
    aino = invited("aino")
    id = run_with(aino, "Ozone", "999999999999:5")
    expect aino.send(Server.logbook.record(id, 2, figure("4"), restart: :continued)) fails e
      and e.message == too_large
    aino.send(Server.logbook.record(id, 1, figure("4"), restart: :continued))
    expect outline(aino, id) == "999999999999 continued:1000000000000"
    expect aino.send(Server.logbook.record(id, 2, figure("4"))) fails e and e.message == too_large
    expect correct_reading(aino, id, 0, (edit it) => { it.step += 1 }) fails e
      and e.message == too_large

    // The marked reading's own total would fit, but not the last one's.
    other = run_with(aino, "Neon", "5 4 999999999901:3")
    expect correct_reading(aino, other, 1, (edit it) => { it.restart = :continued }) fails e
      and e.message == too_large
  })
}

test "totals follow a corrected count, and a reading with the same count is left alone" {
  play(() => {
    aino = invited("aino")
    id = run_with(aino, "Ozone", second_attempt_run)
    correct_reading(aino, id, 3, (edit it) => { it.step = 450 })
    expect outline(aino, id) == "100 200 300 450 new_attempt:550 650 750 850"
    correct_reading(aino, id, 5, (edit it) => { it.error = figure("5e-2") })
    expect readings_of(aino, id).filter(it => it.step == 200).map(it => it.error)
      == [figure("1e-5"), figure("5e-2")]
  })
}

test "a correction adds, changes or clears a mark, if the counts allow it" {
  play(() => {
    aino = invited("aino")
    id = run_with(aino, "Ozone", continued_run)
    expect correct_reading(aino, id, 3, (edit it) => { it.restart = none }) fails e
      and e.message.ends_with("The reading before is at step 300.")
    expect correct_reading(aino, id, 3, (edit it) => { it.step = 0 }) fails e
      and e.message == "After a restart, the step count must be at least 1."
    expect correct_reading(aino, id, 3, (edit it) => { it.step = 150 }) fails e
      and e.message.ends_with("The reading after is at step 150, and isn't marked as a restart.")

    correct_reading(aino, id, 3, (edit it) => { it.restart = :new_attempt })
    correct_reading(aino, id, 1, (edit it) => { it.restart = :continued })
    expect outline(aino, id) == "100 continued:300 400 new_attempt:450 550"
    correct_reading(aino, id, 1, (edit it) => { it.restart = none })
    expect outline(aino, id) == "100 200 300 new_attempt:350 450"
  })
}

test "a removed reading's mark passes on, and the history has each mark that changed" {
  play(() => {
    twice = "1e-3 new_attempt:50:1e-2 continued:20:2e-3"
    (errors, at, left, changes_next): (Str, Size, Str, Bool) = each(
      (second_attempt_run, 4, "100 200 300 400 new_attempt:600 700 800", true),
      (second_attempt_run, 3, "100 200 300 new_attempt:400 500 600 700", false),
      (twice, 1, "100 new_attempt:120", true),
      (twice, 0, "50 continued:70", true),
      (twice, 2, "100 new_attempt:150", false),
      ("5 continued:50:4 new_attempt:20:3", 1, "100 new_attempt:120", false),
      ("5 continued:50:4 continued:20:3", 1, "100 continued:120", false),
      (continued_run, 3, "100 200 300 continued:450", true),
    )
    aino = invited("aino")
    id = run_with(aino, "Ozone", errors)
    (before, entry_count) = (readings_of(aino, id), aino.send(Server.board.history(id)).size)
    remove_reading(aino, id, at)
    expect outline(aino, id) == left

    added = aino.send(Server.board.history(id))[entry_count..].map(it => it.change)
    expect added[0] == :removed(before[at]) and added.size == if changes_next { 2 } else { 1 }
    if changes_next {
      expect added[1] == :corrected(before[at + 1], readings_of(aino, id)[at])
    }
  })
}

test "a stale screen doesn't reach a twin that has taken a reading's place and total" {
  play(() => {
    aino = invited("aino")
    id = run_with_twins(aino)
    seen = readings_of(aino, id)
    remove_reading(aino, id, 1)
    expect aino.send(Server.logbook.remove(id, Seen.of(seen[1]))) fails e and e.kind is :invalid
    late = Edit.of(seen[1], Reading { ..seen[1], step: 7 })
    expect aino.send(Server.logbook.correct(id, seen[1].id, late)) fails e and e.kind is :invalid

    // One that has only moved up is still found.
    moved = Reading { ..seen[2], step: 7 }
    _ = aino.send(Server.logbook.correct(id, moved.id, Edit.of(seen[2], moved)))
    expect readings_of(aino, id) == [seen[0], moved, seen[3]]
  })
}

test "devices that remove and correct twins at once each reach their own, or none" (
  _seed: sim.Seed,
) {
  play(() => {
    aino = invited("aino")
    id = run_with_twins(aino)
    seen = readings_of(aino, id)
    moved = Reading { ..seen[2], step: 7 }
    replies = simulate(only: [], () => tasks.map_index(3, i => match i {
      0 => aino.post_call(Server.logbook.correct(id, moved.id, Edit.of(seen[2], moved)))
      else => aino.post_call(Server.logbook.remove(id, Seen.of(seen[1])))
    }))

    statuses = replies.map(reply => reply.status())
    expect statuses == [200, 200, 400] or statuses == [200, 400, 200]
    expect readings_of(aino, id) == [seen[0], moved, seen[3]]
  })
}
