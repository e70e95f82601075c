// A run is followed through its restarts, from recording one to mending it.
import calls { Edit, Seen }
import sim
import tasks
import test_tabs { css }
import server/scenarios { TestClient, becomes_true, wait }
import ../share/readings { Reading, Restart }
import ../share/samples { continued_run, figure, second_attempt_run }
import ./board
import ./helpers {
  ask_about, case_of, column, correct_reading, enter, invited, outline, readings_of, remove_reading,
  run_with, signed_in, stop_run,
}
import ./logbook
import ./main { play }
import ./review

with scenarios

// Its last three readings differ only in their ids. Recording can't do that, but correcting can.
fn run_with_twins(owner: TestClient) -> Text {
  id = run_with(owner, "Ozone", "5")
  for at in 1..=3 {
    owner.send(Server.logbook.record(id, 100, figure("6"), restart: :continued))
    correct_reading(owner, id, at, (edit it) => { it.error = figure("5") })
  }

  id
}

const too_large = "That would take the run's total past a trillion steps."

test "only a marked count may fall, and not to 0" {
  play(() => {
    (aino, restart) = (invited("aino"), Restart.all[each(0..2)])
    id = run_with(aino, "Ozone", second_attempt_run)
    expect aino.send(Server.logbook.record(id, 100, figure("1e-5"))) fails e
      and e.message
        == "Steps must rise, unless you mark a restart. The reading before is at step 400."
    expect aino.send(Server.logbook.record(id, 0, figure("1e-5"), restart: restart)) fails e
      and e.message == "After a restart, the step count must be at least 1."
    aino.send(Server.logbook.record(id, 1, figure("1e-5"), restart: restart))
    expect outline(aino, id) == "100 200 300 400 new_attempt:500 600 700 800 {restart.name}:801"
  })
}

test "a mark is refused on a first reading, from anyone but the owner, and on a stopped run" {
  play(() => {
    aino = invited("aino")
    (empty, id) = (run_with(aino, "Ozone", ""), run_with(aino, "Ozone", second_attempt_run))
    expect aino.send(Server.logbook.record(empty, 5, figure("1"), restart: :continued)) fails e
      and e.message == "A run's first reading can't be marked as a restart."
    expect correct_reading(aino, id, 0, (edit it) => { it.restart = :new_attempt }) fails e
      and e.message == "A run's first reading can't be marked as a restart."

    restarting = Server.logbook.record(id, 5, figure("1"), restart: :new_attempt)
    for other in [invited("bo"), invited("kaisa", :leader), signed_in("admin")] {
      expect other.send(restarting) fails e and e.kind is :forbidden
      expect correct_reading(other, id, 1, (edit it) => { it.restart = :continued }) fails e
        and e.kind is :forbidden
    }

    stop_run(aino, id)
    expect aino.send(restarting) fails e and e.message == "This run has been stopped."
    expect correct_reading(aino, id, 1, (edit it) => { it.restart = :continued }) fails e
      and e.message == "Resume this run to change its readings."
  })
}

test "no total passes a trillion, by a new reading or by a correction of any" {
  play(() => {
    aino = invited("aino")
    id = run_with(aino, "Ozone", "999999999999:5")
    expect aino.send(Server.logbook.record(id, 2, figure("4"), restart: :continued)) fails e
      and e.message == too_large
    aino.send(Server.logbook.record(id, 1, figure("4"), restart: :continued))
    expect outline(aino, id) == "999999999999 continued:1000000000000"
    expect aino.send(Server.logbook.record(id, 2, figure("4"))) fails e and e.message == too_large
    expect correct_reading(aino, id, 0, (edit it) => { it.step += 1 }) fails e
      and e.message == too_large

    // The marked reading's own total would fit, but not the last one's.
    other = run_with(aino, "Neon", "5 4 999999999901:3")
    expect correct_reading(aino, other, 1, (edit it) => { it.restart = :continued }) fails e
      and e.message == too_large
  })
}

test "totals follow a corrected count, and a reading with the same count is left alone" {
  play(() => {
    aino = invited("aino")
    id = run_with(aino, "Ozone", second_attempt_run)
    correct_reading(aino, id, 3, (edit it) => { it.step = 450 })
    expect outline(aino, id) == "100 200 300 450 new_attempt:550 650 750 850"
    correct_reading(aino, id, 5, (edit it) => { it.error = figure("5e-2") })
    expect readings_of(aino, id).filter(it => it.step == 200).map(it => it.error)
      == [figure("1e-5"), figure("5e-2")]
  })
}

test "a correction adds, changes or clears a mark, if the counts allow it" {
  play(() => {
    aino = invited("aino")
    id = run_with(aino, "Ozone", continued_run)
    expect correct_reading(aino, id, 3, (edit it) => { it.restart = none }) fails e
      and e.message.ends_with("The reading before is at step 300.")
    expect correct_reading(aino, id, 3, (edit it) => { it.step = 0 }) fails e
      and e.message == "After a restart, the step count must be at least 1."
    expect correct_reading(aino, id, 3, (edit it) => { it.step = 150 }) fails e
      and e.message.ends_with("The reading after is at step 150, and isn't marked as a restart.")

    correct_reading(aino, id, 3, (edit it) => { it.restart = :new_attempt })
    correct_reading(aino, id, 1, (edit it) => { it.restart = :continued })
    expect outline(aino, id) == "100 continued:300 400 new_attempt:450 550"
    correct_reading(aino, id, 1, (edit it) => { it.restart = none })
    expect outline(aino, id) == "100 200 300 new_attempt:350 450"
  })
}

test "a removed reading's mark passes on, and the history has each mark that changed" {
  play(() => {
    twice = "1e-3 new_attempt:50:1e-2 continued:20:2e-3"
    (errors, at, left, changes_next): (Str, Size, Str, Bool) = each(
      (second_attempt_run, 4, "100 200 300 400 new_attempt:600 700 800", true),
      (second_attempt_run, 3, "100 200 300 new_attempt:400 500 600 700", false),
      (twice, 1, "100 new_attempt:120", true),
      (twice, 0, "50 continued:70", true),
      (twice, 2, "100 new_attempt:150", false),
      ("5 continued:50:4 new_attempt:20:3", 1, "100 new_attempt:120", false),
      ("5 continued:50:4 continued:20:3", 1, "100 continued:120", false),
      (continued_run, 3, "100 200 300 continued:450", true),
    )
    aino = invited("aino")
    id = run_with(aino, "Ozone", errors)
    (before, entry_count) = (readings_of(aino, id), aino.send(Server.board.history(id)).size)
    remove_reading(aino, id, at)
    expect outline(aino, id) == left

    added = aino.send(Server.board.history(id))[entry_count..].map(it => it.change)
    expect added[0] == :removed(before[at]) and added.size == if changes_next { 2 } else { 1 }
    if changes_next {
      expect added[1] == :corrected(before[at + 1], readings_of(aino, id)[at])
    }
  })
}

test "a stale screen doesn't reach a twin that has taken a reading's place and total" {
  play(() => {
    aino = invited("aino")
    id = run_with_twins(aino)
    seen = readings_of(aino, id)
    remove_reading(aino, id, 1)
    expect aino.send(Server.logbook.remove(id, Seen.of(seen[1]))) fails e and e.kind is :invalid
    late = Edit.of(seen[1], Reading { ..seen[1], step: 7 })
    expect aino.send(Server.logbook.correct(id, seen[1].id, late)) fails e and e.kind is :invalid

    // One that has only moved up is still found.
    moved = Reading { ..seen[2], step: 7 }
    _ = aino.send(Server.logbook.correct(id, moved.id, Edit.of(seen[2], moved)))
    expect readings_of(aino, id) == [seen[0], moved, seen[3]]
  })
}

test "devices that remove and correct twins at once each reach their own, or none" (
  _seed: sim.Seed,
) {
  play(() => {
    aino = invited("aino")
    id = run_with_twins(aino)
    seen = readings_of(aino, id)
    moved = Reading { ..seen[2], step: 7 }
    replies = simulate(only: [], () => tasks.map_index(3, i => match i {
      0 => aino.post_call(Server.logbook.correct(id, moved.id, Edit.of(seen[2], moved)))
      else => aino.post_call(Server.logbook.remove(id, Seen.of(seen[1])))
    }))

    statuses = replies.map(reply => reply.status())
    expect statuses == [200, 200, 400] or statuses == [200, 400, 200]
    expect readings_of(aino, id) == [seen[0], moved, seen[3]]
  })
}

// ## Through the page

test "the lab sees a restart and its note, but it doesn't answer a request" with test_tabs {
  play(() => {
    (aino, bo, kaisa) = (invited("aino"), invited("bo"), invited("kaisa", :leader))
    _ = (run_with(bo, "Neon", "1 2 3"), run_with(bo, "Argon", "1 2 3 4 5"))
    id = run_with(aino, "Ozone", "1e-5 2e-5 3e-5 4e-5")
    ask_about(kaisa, id)
    tab = aino.open_tab("/mine")
    enter(tab, "10", "1e-1")
    tab.type("Restart", "New attempt")
    tab.click("Add a note or an earlier date")
    tab.type("Note", "level shift 0.3")
    tab.click("Record")
    expect tab.texts(css(".label-badge")) == ["Improving"] and tab.is_visible("Defend it")

    expect bo.open_tab("/runs/{id}").texts(css(".history p")) == [
      "Restarted, with 1×10⁻¹ at step 10 (Mar 1, 2027), marked “new attempt”, "
        + "whose note was “level shift 0.3”",
    ]
    expect case_of(kaisa, id).messages.map(it => it.act) == [:asked]
    expect kaisa.send(Server.review.queue())
        .map(it => (it.run.details.title, it.run.days_without_best))
      == [("Argon", 4), ("Ozone", 3), ("Neon", 2)]
  })
}

test "a restarted run's screen, table and CSV give totals and marks" with test_tabs {
  play(() => {
    id = run_with(invited("aino"), "Ozone", "{continued_run} new_attempt:20:1e-2 30:1e-3")
    tab = invited("bo").open_tab("/runs/{id}")
    expect tab.texts(css(".stats dd"))[..4]
      == ["1×10⁻³", "step 30 (total 480), today", "1×10⁻⁵", "step 200 (total 200)"]
    expect column(tab, 2) == ["30", "20", "150", "50", "300", "200", "100"]
    expect column(tab, 3) == ["480", "470", "450", "350", "300", "200", "100"]
    expect column(tab, 5) == [
      "↓ New low", "First New attempt", "↓ Down", "↑ Up Continued", "↑ Up", "↓ New low", "First",
    ]

    tab.click("Download CSV")
    expect tab.downloads()[0].text().lines()[3..] == [
      "2027-02-25,300,2e-5,,300,",
      "2027-02-26,50,3e-5,,350,continued",
      "2027-02-27,150,2e-5,,450,",
      "2027-02-28,20,1e-2,,470,new attempt",
      "2027-03-01,30,1e-3,,480,",
    ]
  })
}

test "an open table stays newest first as a restart comes and goes" with test_tabs {
  play(() => {
    aino = invited("aino")
    id = run_with(aino, "Ozone", "5 4")
    tab = aino.open_tab("/runs/{id}")
    for _ in 0..each(0, 2) { tab.click("Steps") }
    expect column(tab, 2) == ["200", "100"]
    aino.send(Server.logbook.record(id, 150, figure("3"), restart: :continued))
    expect becomes_true(5s, () => column(tab, 2) == ["150", "200", "100"])
    remove_reading(aino, id, 2)
    expect becomes_true(5s, () => column(tab, 2) == ["200", "100"]) and not tab.is_visible("Total")
  })
}

test "each chart shows the restarts, and no line joins one attempt to the next" with test_tabs {
  play(() => {
    id = run_with(invited("aino"), "Ozone", "100:5 continued:100:4 new_attempt:100:9 200:8")
    (address, chart): (Text, Str) =
      each((Text("/"), ".plot"), (Text("/runs/{id}"), ".plot"), (Text("/review"), ".sparkline"))
    tab = invited("kaisa", :leader).open_tab(address)
    expect tab.count(css("{chart} .restart")) == 2 and tab.count(css("{chart} line")) == 2
    expect tab.attribute(css("{chart} .continued"), "style") == "left: 35%;"
    expect tab.attribute(css("{chart} .new_attempt"), "style") == "left: 65%;"
    expect tab.attribute(css("{chart} line:first-child"), "x2") == "35"
    expect tab.attribute(css("{chart} line:last-child"), "x1") == "65"
    expect tab.count(css("{chart} .judged")) == 0
  })
}

test "the close-up stays within the current attempt" with test_tabs {
  play(() => {
    aino = invited("aino")
    id = run_with(aino, "Ozone", "5 4 3 new_attempt:10:9 20:8")
    tab = aino.open_tab("/runs/{id}")
    expect tab.texts(css(".key li"))[3..] == ["Continued", "New attempt"]
    expect tab.attribute(css(".plot .dot:last-child"), "data-tip")
      == "8 at step 20 (total 320), Mar 1"
    tab.click("Close-up")
    expect tab.texts(css(".step-tick")) == ["310", "320"]
    correct_reading(aino, id, 3, (edit it) => { it.restart = :continued })
    expect becomes_true(5s, () => tab.count(css(".plot .dot")) == 4)
  })
}

test "a small chart has a dot for each attempt that's too short for a line" with test_tabs {
  play(() => {
    _ = run_with(invited("aino"), "Ozone", "5 new_attempt:1:4 2:3 new_attempt:1:6")
    expect invited("kaisa", :leader).open_tab("/review").count(css(".sparkline .dot")) == 2
  })
}

test "a second attempt is numbered, and its days count from the whole run's best" with test_tabs {
  play(() => {
    (aino, kaisa) = (invited("aino"), invited("kaisa", :leader))
    id = run_with(aino, "Ozone", second_attempt_run)
    for address in [Text("/"), "/mine", "/runs/{id}"] {
      shown = aino.open_tab(address)
      expect shown.texts(css(".label-badge, .attempt")) == ["Improving", "Attempt 2"]
      expect shown.is_visible("About 4 days to go at this pace.")
        and shown.texts(css("dd")).has("1×10⁻⁵")
      shown.close()
    }

    expect reviewed(kaisa) == [
      "6 days",
      "6 readings and 1 attempt since",
      "Improving",
      "Attempt 2",
      "About 4 days to go at this pace.",
    ]
    wait(24h)
    aino.send(Server.logbook.record(id, 500, figure("1e-5")))
    expect reviewed(kaisa)[..2] == ["7 days", "7 readings and 1 attempt since"]
    wait(24h)
    aino.send(Server.logbook.record(id, 600, figure("9e-6")))
    expect reviewed(kaisa)[..4] == ["0 days", "no readings since", "Improving", "Attempt 2"]
  })
}

// What Review says of the only run, in its columns for days and for the label.
fn reviewed(leader: TestClient) -> List<Text> {
  tab = leader.open_tab("/review")
  parts = [2, 4].flat_map(n => tab.texts(css("tbody tr > :nth-child({n}) .cell > *")))
  tab.close()
  parts.filter(part => not part.is_empty())
}

test "a continued run is still on its first attempt" with test_tabs {
  play(() => {
    _ = run_with(invited("aino"), "Ozone", continued_run)
    expect reviewed(invited("kaisa", :leader)) == ["3 days", "3 readings since", "Swinging"]
  })
}

test "a new attempt can stall, and Review still says so once it's unwatched" with test_tabs {
  play(() => {
    (aino, kaisa) = (invited("aino"), invited("kaisa", :leader))
    id = run_with(aino, "Ozone", "1e-4 new_attempt:10:1e-2 20:2e-2 30:3e-2")
    expect reviewed(kaisa) == ["3 days", "3 readings and 1 attempt since", "Improving", "Attempt 2"]
    wait(24h)
    aino.send(Server.logbook.record(id, 40, figure("4e-2")))
    expect reviewed(kaisa) == ["4 days", "4 readings and 1 attempt since", "Stalled", "Attempt 2"]
    wait(72h)
    expect reviewed(kaisa) == [
      "7 days",
      "4 readings and 1 attempt since",
      "Unwatched",
      "Attempt 2",
      "It was stalled when last seen.",
    ]
  })
}
