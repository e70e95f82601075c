import test_tabs
import server/scenarios
import ./board
import ./helpers { ask_about, case_of, column, id_of, invited, run_with, signed_in, stop_run }
import ./main { play }
import ./people
import ./review

test "the archive says how each run ended, latest first" with scenarios, test_tabs {
  play(() => {
    (aino, bo, admin) = (invited("aino"), invited("bo"), signed_in("admin"))
    tab = aino.open_tab("/archive")
    expect tab.is_visible("No run has ended yet.")

    _ = (run_with(aino, "Ozone", "5 3e-9", ending: -2), run_with(aino, "Water", "5"))
    stop_run(aino, run_with(aino, "Neon", "2 1 3", ending: -5))
    _ = run_with(bo, "Argon", "7", ending: -4)
    admin.send(Server.people.set_disabled(id_of(admin, "bo"), true))
    tab.reload()
    expect column(tab, 1) == ["Neon", "Ozone", "Argon"]
    expect column(tab, 3) == ["aino", "aino", "bo"]
    expect column(tab, 4) == ["Stopped", "Converged", "Owner left"]
    expect column(tab, 5) == ["1", "3×10⁻⁹", "7"]
    expect column(tab, 6) == ["14", "12", "10"]
    expect column(tab, 7) == ["2027-03-01", "2027-02-27", "2027-02-25"]
    tab.click("Argon")
    expect tab.is_visible("Its owner has left the lab.")
  })
}

test "disabling someone takes their runs off the board, but doesn't stop them" with scenarios {
  play(() => {
    (admin, bo) = (signed_in("admin"), invited("bo"))
    (bo_id, id) = (id_of(admin, "bo"), run_with(bo, "Argon", "1 2 3 4"))
    admin.send(Server.people.set_disabled(bo_id, true))
    expect admin.send(Server.board.running()).is_empty()
      and admin.send(Server.review.queue()).is_empty()
    expect admin.send(Server.board.one(id)).label == :stalled and not case_of(admin, id).may_ask
    expect ask_about(admin, id) fails e and e.message == "Its owner has left the lab."

    admin.send(Server.people.set_disabled(bo_id, false))
    expect admin.send(Server.board.running()).size == 1
      and admin.send(Server.archive.list()).is_empty()
  })
}
