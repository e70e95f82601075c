import tasks
import server/scenarios { TestClient, kill, start, wait }
import ../share/figure { figure }
import ../share/readings { day }
import ./account { joined, signed_in }
import ./board
import ./main { play }
import ./people { invited }
import ./runs { run_with }

with scenarios

pub fn steps_of(member: TestClient, id: Str) -> List<Int> {
  member.send(Server.board.one(id)).readings.map(reading => Int(reading.step))
}

test "a reading is refused unless its step rises and its day is possible" {
  play(() => {
    aino = joined("aino")
    id = run_with(aino, "Ozone", "5 4", ending: -1)
    mistakes: [(Step, Int, Str)] = [
      (200, 0, "Steps must rise. The reading before is at step 200."),
      (150, 0, "Steps must rise. The reading before is at step 200."),
      (201, 1, "That day hasn't come yet."),
      (201, -2, "Dates can't go back. The reading before is from 2027-02-28."),
      (201, -15, "The run only started on 2027-02-15."),
    ]
    for (step, number, message) in mistakes {
      expect aino.send(Server.logbook.record(id, step, figure("3"), day(number))) fails e
        and e.message == message
    }

    aino.send(Server.logbook.record(id, 201, figure("3"), day(-1)))
    expect steps_of(aino, id) == [100, 200, 201]
  })
}

test "nobody else can record a reading, whatever their role" {
  play(() => {
    id = run_with(joined("aino"), "Ozone", "")
    for other in [joined("bo"), invited("kaisa", :leader).0, signed_in("admin")] {
      expect other.send(Server.logbook.record(id, 1, figure("3"))) fails e
        and e.message == "Only the run's owner can do that."
    }
  })
}

test "a run that reaches its target leaves the board, and takes no more readings" {
  play(() => {
    aino = joined("aino")
    id = run_with(aino, "Ozone", "5 9e-9")
    expect aino.send(Server.board.running()).is_empty()
    expect aino.send(Server.logbook.record(id, 300, figure("3"))) fails e
      and e.message == "This run has already converged."
  })
}

test "a run turns unwatched at midnight in Finland, and a reading brings it back" {
  play(() => {
    aino = joined("aino")
    id = run_with(aino, "Ozone", "5 4")
    wait(60h)  // It's now Wednesday, just after 23:00 there.
    expect aino.send(Server.board.one(id)).label == :improving
    wait(1h)
    expect aino.send(Server.board.one(id)).label == :unwatched
    aino.send(Server.logbook.record(id, 300, figure("4")))
    shown = aino.send(Server.board.one(id))
    expect (shown.label, shown.days_without_best, shown.readings[2].day) == (:improving, 3, day(3))
  })
}

test "of several devices that send the same step at once, exactly one is heard" {
  play(() => {
    aino = joined("aino")
    id = run_with(aino, "Ozone", "5")
    simulate(only: [], () => {
      replies =
        tasks.map_index(4, i => aino.post_call(Server.logbook.record(id, 200, figure("{i + 1}"))))
      expect replies.count(reply => reply.status() == 200) == 1
    })

    expect steps_of(aino, id) == [100, 200]
  })
}

test "a reading is saved once, through crashes, a repeat and a restart" {
  play(() => {
    aino = joined("aino")
    id = run_with(aino, "Ozone", "5")
    same_call = aino.with_header("idempotency-key", "second-reading")
    _ = simulate(() => same_call.post_call(Server.logbook.record(id, 200, figure("4"))))
    same_call.send(Server.logbook.record(id, 200, figure("4")))
    kill()
    start([])
    expect steps_of(aino, id) == [100, 200]
  })
}

test "a run that's full says so" {
  readings = List.filled_by(1_000, i => Reading { step: i, error: figure("1"), day: day(0) })
  full = Run { owner_id: "aino", details: runs.details("Ozone"), readings }
  expect with_reading(full, Reading { ..readings[0], step: 5_000 }, day(0)) fails e
    and e.message.contains("at most 1,000 readings")
}
