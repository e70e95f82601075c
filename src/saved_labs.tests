// Labs that earlier versions saved still open. Never make their folders afresh.
import calls { Edit, Seen }
import test_tabs { css }
import server/scenarios { Checkpoint, TestClient, kill, start, wait }
import ../share/readings { Reading, totals }
import ../share/samples { figure }
import ./board
import ./helpers { column, readings_of, signed_in, total_and_label }
import ./logbook
import ./main { play_on }

with scenarios, test_tabs

// ## From before restarts

// old_lab/data is the folder that a scene left on the last version without restarts. It ran
// `fill_lab`, and then made the requests and the changes that are read back here.
const old_lab = embed "old_lab/"

test "a lab that was saved before restarts has the same labels, days, histories and requests" {
  play_on(old_lab, () => {
    tab = signed_in("kaisa").open_tab("/review")
    expect tab.texts(css("tbody a")) == ["Benzene", "Water", "Caffeine", "Ferrocene", "Ozone"]
    expect tab.texts(css("tbody strong")) == ["6 days", "5 days", "4 days", "3 days", "0 days"]
    expect tab.texts(css(".label-badge"))
      == ["Unwatched", "Stalled", "Stalled", "Swinging", "Improving"]
    expect tab.texts(css("tbody .status")) == ["Defended", "Waiting"]
    tab.click("Board")
    expect tab.texts(css(".request-badge")) == ["Asked today", "Defended today"]

    tab.click("Water")
    expect tab.texts(css(".history p")) == [
      "Removed 2 at step 200 (Feb 25, 2027)",
      "Corrected 2 at step 600 (Mar 1, 2027) to 2 at step 650 (Mar 1, 2027) "
        + "Changed the note at step 650 from nothing to “Lisää”",
    ]

    tab.click("Download CSV")
    expect tab.downloads()[0].text().lines()[4..]
      == ["2027-02-28,500,2e0,,500,", "2027-03-01,650,2e0,Lisää,650,"]

    tab.click("Archive")
    expect column(tab, 1) == ["Helium", "Neon"] and column(tab, 4) == ["Converged", "Stopped"]
    expect signed_in("aino").open_tab("/mine").texts(css(".request p"))
      == ["kaisa asked: stop or defend?", "“Is it stuck?”"]
  })
}

// A client numbers its calls the same way in every scene, so the saved lab has used its usual keys.
fn with_key(member: TestClient, name: Str) -> TestClient {
  member.with_header("idempotency-key", name)
}

test "each of its readings can be told from the others" {
  play_on(old_lab, () => {
    aino = signed_in("aino")
    ozone = copy aino.send(Server.board.mine())[0]
    with_key(aino, "removal").send(Server.logbook.remove(ozone.id, Seen.of(ozone.readings[1])))
    (last, moved) = (ozone.readings[2], Reading { ..ozone.readings[2], step: 200 })
    _ = with_key(aino, "correction")
      .send(Server.logbook.correct(ozone.id, last.id, Edit.of(last, moved)))
    expect readings_of(aino, ozone.id) == [ozone.readings[0], moved]
  })
}

test "its runs take a restart, which is still there after the server is stopped and started" {
  play_on(old_lab, () => {
    aino = signed_in("aino")
    id = copy aino.send(Server.board.mine())[0].id
    with_key(aino, "restart")
      .send(Server.logbook.record(id, 100, figure("1"), restart: :new_attempt))
    before = aino.send(Server.board.one(id))
    kill()
    start([])
    expect aino.send(Server.board.one(id)) == before
      and totals(before.readings) == [100, 200, 300, 400]
    expect aino.send(Server.board.history(id)).map(it => it.change)
      == [:restarted(before.readings[3])]
  })
}

// ## From before repeats were refused

// lab_with_repeat/data is the folder that a scene left on the last version that saved repeats.
// Aino recorded "1e-2 1e-3 4e-3 continued:40:2e-3", and then that restart again. Kaisa asked about
// the run while the relay was down.
const lab_with_repeat = embed "lab_with_repeat/"

test "a repeat that's already saved stays until its owner removes it" {
  play_on(lab_with_repeat, () => {
    aino = signed_in("aino")
    id = copy aino.send(Server.board.mine())[0].id
    expect total_and_label(aino, id) == (380, :stalled)

    tab = aino.open_tab("/runs/{id}")
    tab.click("Correct step 40 (total 380)")
    tab.click("Remove reading")
    expect tab.texts(css(".label-badge")) == ["Improving"]
    expect total_and_label(aino, id) == (340, :improving)
  })
}

test "a mail that an earlier version had held up is sent" {
  play_on(lab_with_repeat, () => {
    wait(1h)
    expect Checkpoint {}.outgoing_calls("MAIL aino@example.com").size == 1
  })
}
