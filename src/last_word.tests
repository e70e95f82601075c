// A request's badge, the Asked tally and the search of messages. Ages are tested in age.tests.
import test_tabs { BrowserTab, css }
import server/scenarios { TestClient, move_clock }
import ../share/samples { figure }
import ./board
import ./helpers {
  ask_about, badges, card_titles, converge, correct_reading, defend_run, id_of, invited, resume_run,
  run_with, signed_in, stop_run, tallies, withdraw_request,
}
import ./logbook
import ./main { play }
import ./people

with scenarios, test_tabs

// Kaisa leads the group, and the three runs are Aino's.
data Lab { kaisa: TestClient, aino: TestClient, cr2: Text, femoco: Text, ferrocene: Text }

fn Lab.new() -> Lab {
  aino = invited("aino")
  Lab {
    kaisa: invited("kaisa", :leader),
    cr2: run_with(aino, "Cr2", "1 3 2 3"),
    femoco: run_with(aino, "FeMoco", "1 2 2 2"),
    ferrocene: run_with(aino, "Ferrocene", "1e-1 1e-2 1e-3 1e-4"),
    aino,
  }
}

// Turns to the next day, and gives each run a reading that keeps its label.
fn Lab.go_to_day(self, number: Int) {
  move_clock(24h)  // Open pages would call the server all through a `wait`.
  step = 400 + 100 * number
  @aino.send(Server.logbook.record(@cr2, step, figure("{3 - number % 2}")))
  @aino.send(Server.logbook.record(@femoco, step, figure("2")))
  @aino.send(Server.logbook.record(@ferrocene, step, figure("1e-{4 + number}")))
}

fn found(tab: BrowserTab, search: Str) -> List<Text> {
  tab.type("Search", search)
  card_titles(tab)
}

test "an open board follows a request, its defense, a second request and its withdrawal" {
  play(() => {
    lab = Lab()
    tab = lab.kaisa.open_tab("/")
    ask_about(lab.kaisa, lab.cr2, "Is the active space too small?")
    expect badges(tab) == ["Asked today", "", ""]
    expect tallies(tab) == "1 1 1 0 1"
    expect badges(lab.aino.open_tab("/mine")) == ["Asked today", "", ""]

    tab.click(css(".tally", showing: "Asked"))
    expect card_titles(tab) == ["Cr2"]
      and tab.texts(css(".tally[aria-pressed=true] span")) == ["Asked"]
    tab.click(css(".tally", showing: "Stalled"))
    expect card_titles(tab) == ["FeMoco"]
    expect tab.texts(css(".tally[aria-pressed=true] span")) == ["Stalled"]
    tab.click(css(".tally", showing: "Stalled"))
    expect found(tab, "cr2 active") == ["Cr2"] and tallies(tab) == "0 1 0 0 1"
    expect found(tab, "femoco active").is_empty() and tallies(tab) == "0 0 0 0 0"
    tab.type("Search", "")

    lab.go_to_day(1)
    lab.go_to_day(2)
    expect badges(tab) == ["Asked 2 days ago", "", ""]
    defend_run(lab.aino, lab.cr2, "Trying a level shift")
    expect badges(tab) == ["Defended today", "", ""] and tallies(tab) == "1 1 1 0 0"
    expect found(tab, "shift") == ["Cr2"] and found(tab, "active").is_empty()
    tab.type("Search", "")

    lab.go_to_day(3)
    expect badges(tab) == ["Defended yesterday", "", ""]
    ask_about(lab.kaisa, lab.cr2)
    expect badges(tab) == ["Asked today", "", ""]
    withdraw_request(lab.kaisa, lab.cr2)
    expect badges(tab) == ["", "", ""]
    expect tab.texts(css(".label-badge")) == ["Swinging", "Stalled", "Improving"]
    expect found(tab, "shift").is_empty()
  })
}

test "a badge outlasts a restart, and goes with a stop" {
  play(() => {
    lab = Lab()
    ask_about(lab.kaisa, lab.femoco)
    lab.go_to_day(1)
    tab = lab.kaisa.open_tab("/")
    lab.aino.send(Server.logbook.record(lab.femoco, 10, figure("5"), restart: :new_attempt))
    expect badges(tab) == ["", "Asked yesterday", ""]
    expect tab.texts(css(".run-card:nth-child(2) .attempt")) == ["Attempt 2"]

    stop_run(lab.aino, lab.femoco)
    resume_run(lab.aino, lab.femoco)
    expect badges(tab) == ["", "", ""]
  })
}

test "a run has no badge while it has converged" {
  play(() => {
    lab = Lab()
    (board, mine) = (lab.kaisa.open_tab("/"), lab.aino.open_tab("/mine"))
    ask_about(lab.kaisa, lab.ferrocene)
    converge(lab.aino, lab.ferrocene)
    expect badges(mine) == ["", "", ""] and badges(board) == ["", ""]
    expect tallies(board) == "0 1 1 0 0"

    correct_reading(lab.aino, lab.ferrocene, 4, (edit it) => { it.error = figure("1e-5") })
    expect badges(mine) == ["", "", "Asked today"] and badges(board) == ["", "", "Asked today"]
  })
}

test "a link to a tally opens with it on, and a defended run drops out of Asked" {
  play(() => {
    lab = Lab()
    ask_about(lab.kaisa, lab.ferrocene)
    ask_about(lab.kaisa, lab.cr2)
    expect card_titles(lab.kaisa.open_tab("/?only=stalled")) == ["FeMoco"]
    tab = lab.kaisa.open_tab("/?only=asked")
    expect card_titles(tab) == ["Cr2", "Ferrocene"]
    defend_run(lab.aino, lab.cr2, "It will turn")
    expect badges(tab) == ["Asked today"] and card_titles(tab) == ["Ferrocene"]
    tab.click(css(".tally.is-asked"))
    expect card_titles(tab) == ["Cr2", "FeMoco", "Ferrocene"]
  })
}

test "a defense's badge comes back when its run is resumed" {
  play(() => {
    lab = Lab()
    ask_about(lab.kaisa, lab.cr2)
    defend_run(lab.aino, lab.cr2, "It will turn")
    stop_run(lab.aino, lab.cr2)
    expect lab.aino.send(Server.board.one(lab.cr2)).last_word is none
    resume_run(lab.aino, lab.cr2)
    expect badges(lab.aino.open_tab("/")) == ["Defended today", "", ""]
  })
}

test "a researcher's board shows only the requests about their own runs" {
  play(() => {
    (lab, bo) = (Lab(), invited("bo"))
    tab = bo.open_tab("/")
    ask_about(lab.kaisa, run_with(bo, "Neon", "5"), "Is the basis too small?")
    ask_about(lab.kaisa, lab.cr2, "Is the active space too small?")
    ask_about(lab.kaisa, lab.femoco)
    defend_run(lab.aino, lab.femoco, "Trying a level shift")
    expect badges(tab) == ["", "", "", "Asked today"] and tallies(tab) == "2 1 1 0 1"
    expect found(tab, "SMALL") == ["Neon"] and found(tab, "shift").is_empty()
    received = tab.received_text()
    expect received.contains("the basis")
    expect not received.contains("active space") and not received.contains("level shift")
    expect badges(signed_in("admin").open_tab("/"))
      == ["Asked today", "Defended today", "", "Asked today"]
  })
}

test "a leader who is demoted loses the badges from their open board" {
  play(() => {
    (lab, ville) = (Lab(), invited("ville", :leader))
    ask_about(lab.kaisa, lab.cr2)
    tab = ville.open_tab("/")
    expect badges(tab) == ["Asked today", "", ""]
    signed_in("admin").send(Server.people.set_role(id_of(lab.kaisa, "ville"), :researcher))
    expect badges(tab) == ["", "", ""]
  })
}

test "a long badge fits beside the attempt's number on a small phone" {
  play(() => {
    lab = Lab()
    ask_about(lab.kaisa, lab.femoco)
    defend_run(lab.aino, lab.femoco, "It will turn")
    move_clock(24h * 12)
    for step in 1..=10 {
      lab.aino.send(Server.logbook.record(lab.femoco, step, figure("5"), restart: :new_attempt))
    }

    tab = lab.aino.open_tab(each("/", "/mine"))
    tab.resize(320, 640)
    expect tab.texts(css(".byline .badge")) == ["Attempt 11", "Defended 12 days ago"]
    (attempt, badge) = (tab.bounding_box(css(".attempt")), tab.bounding_box(css(".request-badge")))
    expect attempt.x + attempt.width < badge.x and (attempt.y - badge.y).abs() < 2.0
  })
}
