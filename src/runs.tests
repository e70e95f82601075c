import test_tabs { css }
import server/scenarios { TestClient, anonymous }
import ../share/figure { figure }
import ../share/readings { daily, day }
import ./account { joined }
import ./board
import ./logbook
import ./main { play }

pub fn details(title: Str, started: Int = -14) -> Details {
  Details { title, method: "", place: "", target: figure("1e-8"), started: day(started) }
}

// Adds a run with one of `errors` for each day up to `ending`, and returns its id.
pub fn run_with(owner: TestClient, title: Str, errors: Str, ending: Int = 0) -> Text {
  id = owner.send(Server.runs.start(details(title)))
  for reading in daily(errors, ending) {
    owner.send(Server.logbook.record(id, reading.step, reading.error, reading.day))
  }

  id
}

test "a run that one researcher adds is on everyone's board" with scenarios, test_tabs {
  play(() => {
    tab = joined("aino").open_tab("/")
    tab.click("New run")
    tab.type("Name", "Ferrocene")
    tab.type("Started", "2027-02-27")
    tab.type("Target error", "0")
    tab.click("Add to the board")
    expect tab.has_text(css(".field-error"), "a figure above zero, such as 3.2e-5")
    tab.type("Target error", "0,5D-07")
    tab.click("Add to the board")
    bo = joined("bo")
    expect bo.open_tab("/").is_visible("No readings yet. It started 2 days ago.")
    added = copy bo.send(Server.board.running())[0]
    expect (added.owner, added.details.title, added.details.target)
      == ("aino", "Ferrocene", figure("5e-8"))
  })
}

test "a run can't start in the future, and a visitor can't add or see one" with scenarios {
  play(() => {
    expect joined("aino").send(Server.runs.start(details("Ozone", started: 1))) fails e
      and e.message == "That day hasn't come yet."
    expect anonymous().send(Server.runs.start(details("Ozone"))) fails e and e.kind is :signed_out
    expect anonymous().send(Server.board.running()) fails e and e.kind is :signed_out
  })
}
