// A run is followed through its restarts, from recording one to mending it.
import calls { Edit, Seen }
import server/scenarios { TestClient }
import ../share/figure { figure }
import ../share/readings { Reading, Restart, run_a, run_b, totals }
import ./account { joined, signed_in }
import ./board
import ./logbook
import ./main { play }
import ./people { invited }
import ./runs { run_with, seen_by }

with scenarios

fn readings_of(member: TestClient, id: Str) -> List<Reading> {
  copy member.send(Server.board.one(id)).readings
}

// Each reading's total, with its mark if it has one.
fn outline(member: TestClient, id: Str) -> Text {
  readings = readings_of(member, id)
  sums = totals(readings)
  List
    .filled_by(readings.size, i => match readings[i].restart {
      some(restart) => Text("{restart.name}:{sums[i]}")
      none => Text("{sums[i]}")
    })
    .join(" ")
}

fn correct(owner: TestClient, id: Str, position: Size, make_edit: fn(edit Reading)) {
  saved = copy readings_of(owner, id)[position]
  var corrected = copy saved
  make_edit(edit corrected)
  _ = owner.send(Server.logbook.correct(id, saved.id, Edit.of(saved, corrected)))
}

fn remove(owner: TestClient, id: Str, position: Size) {
  owner.send(Server.logbook.remove(id, Seen.of(readings_of(owner, id)[position])))
}

const too_large = "That would take the run's total past a trillion steps."

test "only a marked count may fall, and not to 0" {
  play(() => {
    (aino, restart) = (joined("aino"), Restart.all[each(0..2)])
    id = run_with(aino, "A", run_a)
    expect aino.send(Server.logbook.record(id, 100, figure("1e-5"))) fails e
      and e.message
        == "Steps must rise, unless you mark a restart. The reading before is at step 400."
    expect aino.send(Server.logbook.record(id, 0, figure("1e-5"), restart: restart)) fails e
      and e.message == "After a restart, the step count must be at least 1."
    aino.send(Server.logbook.record(id, 1, figure("1e-5"), restart: restart))
    expect outline(aino, id) == "100 200 300 400 new_attempt:500 600 700 800 {restart.name}:801"
  })
}

test "a mark is refused on a first reading, from anyone but the owner, and on a stopped run" {
  play(() => {
    aino = joined("aino")
    (empty, id) = (run_with(aino, "Ozone", ""), run_with(aino, "A", run_a))
    expect aino.send(Server.logbook.record(empty, 5, figure("1"), restart: :continued)) fails e
      and e.message == "A run's first reading can't be marked as a restart."
    expect correct(aino, id, 0, (edit it) => { it.restart = :new_attempt }) fails e
      and e.message == "A run's first reading can't be marked as a restart."

    restarting = Server.logbook.record(id, 5, figure("1"), restart: :new_attempt)
    for other in [joined("bo"), invited("kaisa", :leader).0, signed_in("admin")] {
      expect other.send(restarting) fails e and e.kind is :forbidden
      expect correct(other, id, 1, (edit it) => { it.restart = :continued }) fails e
        and e.kind is :forbidden
    }

    aino.send(Server.runs.stop(seen_by(aino, id)))
    expect aino.send(restarting) fails e and e.message == "This run has been stopped."
    expect correct(aino, id, 1, (edit it) => { it.restart = :continued }) fails e
      and e.message == "Resume this run to change its readings."
  })
}

test "no total passes a trillion, by a new reading or by a correction of any" {
  play(() => {
    aino = joined("aino")
    id = run_with(aino, "Ozone", "999999999999:5")
    expect aino.send(Server.logbook.record(id, 2, figure("4"), restart: :continued)) fails e
      and e.message == too_large
    aino.send(Server.logbook.record(id, 1, figure("4"), restart: :continued))
    expect outline(aino, id) == "999999999999 continued:1000000000000"
    expect aino.send(Server.logbook.record(id, 2, figure("4"))) fails e and e.message == too_large
    expect correct(aino, id, 0, (edit it) => { it.step += 1 }) fails e and e.message == too_large

    // The marked reading's own total would fit, but not the last one's.
    other = run_with(aino, "Neon", "5 4 999999999901:3")
    expect correct(aino, other, 1, (edit it) => { it.restart = :continued }) fails e
      and e.message == too_large
  })
}

test "totals follow a corrected count, and a reading with the same count is left alone" {
  play(() => {
    aino = joined("aino")
    id = run_with(aino, "A", run_a)
    correct(aino, id, 3, (edit it) => { it.step = 450 })
    expect outline(aino, id) == "100 200 300 450 new_attempt:550 650 750 850"
    correct(aino, id, 5, (edit it) => { it.error = figure("5e-2") })
    expect readings_of(aino, id).filter(it => it.step == 200).map(it => it.error)
      == [figure("1e-5"), figure("5e-2")]
  })
}

test "a correction adds, changes or clears a mark, if the counts allow it" {
  play(() => {
    aino = joined("aino")
    id = run_with(aino, "B", run_b)
    expect correct(aino, id, 3, (edit it) => { it.restart = none }) fails e
      and e.message.ends_with("The reading before is at step 300.")
    expect correct(aino, id, 3, (edit it) => { it.step = 0 }) fails e
      and e.message == "After a restart, the step count must be at least 1."
    expect correct(aino, id, 3, (edit it) => { it.step = 150 }) fails e
      and e.message.ends_with("The reading after is at step 150, and isn't marked as a restart.")

    correct(aino, id, 3, (edit it) => { it.restart = :new_attempt })
    correct(aino, id, 1, (edit it) => { it.restart = :continued })
    expect outline(aino, id) == "100 continued:300 400 new_attempt:450 550"
    correct(aino, id, 1, (edit it) => { it.restart = none })
    expect outline(aino, id) == "100 200 300 new_attempt:350 450"
  })
}

test "a removed reading's mark passes on, and the history has each mark that changed" {
  play(() => {
    twice = "1e-3 new_attempt:50:1e-2 continued:20:2e-3"
    (errors, position, left, changes_next): (Str, Size, Str, Bool) = each(
      (run_a, 4, "100 200 300 400 new_attempt:600 700 800", true),
      (run_a, 3, "100 200 300 new_attempt:400 500 600 700", false),
      (twice, 1, "100 new_attempt:120", true),
      (twice, 0, "50 continued:70", true),
      (twice, 2, "100 new_attempt:150", false),
      ("5 continued:50:4 new_attempt:20:3", 1, "100 new_attempt:120", false),
      ("5 continued:50:4 continued:20:3", 1, "100 continued:120", false),
      (run_b, 3, "100 200 300 continued:450", true),
    )
    aino = joined("aino")
    id = run_with(aino, "Ozone", errors)
    (before, entry_count) = (readings_of(aino, id), aino.send(Server.board.history(id)).size)
    remove(aino, id, position)
    expect outline(aino, id) == left

    added = aino.send(Server.board.history(id))[entry_count..].map(it => it.change)
    expect added[0] == :removed(before[position]) and added.size == if changes_next { 2 } else { 1 }
    if changes_next {
      expect added[1] == :corrected(before[position + 1], readings_of(aino, id)[position])
    }
  })
}

test "a stale screen doesn't reach a twin that has taken a reading's place and total" {
  play(() => {
    aino = joined("aino")
    id = run_with(aino, "Ozone", "5")
    for _ in 0..3 {
      aino.send(Server.logbook.record(id, 100, figure("5"), restart: :continued))
    }

    seen = readings_of(aino, id)
    remove(aino, id, 1)
    expect aino.send(Server.logbook.remove(id, Seen.of(seen[1]))) fails e and e.kind is :invalid
    late = Edit.of(seen[1], Reading { ..seen[1], step: 7 })
    expect aino.send(Server.logbook.correct(id, seen[1].id, late)) fails e and e.kind is :invalid

    // One that has only moved up is still found.
    moved = Reading { ..seen[2], step: 7 }
    _ = aino.send(Server.logbook.correct(id, moved.id, Edit.of(seen[2], moved)))
    expect readings_of(aino, id) == [seen[0], moved, seen[3]]
  })
}
