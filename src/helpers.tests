// The helpers that several files of scenes share. `play` is in main.tests, since it needs `main`.
import calls { Edit, Seen }
import test_tabs { BrowserTab, css }
import server/scenarios {
  Checkpoint, TestClient, anonymous, as_user, becomes_true, checkpoint, last_as_reply, wait,
}
import ../share/readings { Reading, totals }
import ../share/samples { daily, day, figure }
import ../share/verdict { Label }
import ./account
import ./board { Standing }
import ./logbook
import ./people
import ./requests { Case, CaseStanding, Defense }
import ./reset
import ./roles { Role }
import ./run { Details, Remark }
import ./runs

// ## People

// Returns someone whom the admin has invited, once they've chosen a password and signed in.
pub fn invited(name: Str, role: Role = :researcher) -> TestClient {
  (admin, since) = (signed_in("admin"), checkpoint())
  admin.send(Server.people.invite(name, "{name}@example.com", role))
  anonymous().send(Server.reset.set_password(mailed_code(name, since), "a-password"))
  signed_in(name)
}

// The settings in `play` add an admin, who is `signed_in("admin")`.
pub fn signed_in(name: Str) -> TestClient {
  signing_in = Server.account.sign_in("{name}@example.com", "a-password")
  as_user(name).with_login(anonymous().post_call(signing_in))
}

pub fn id_of(staff: TestClient, name: Str) -> Text {
  everyone = staff.send(Server.people.list())
  copy (everyone.first_where(it => it.email == "{name}@example.com") else panic("not listed")).id
}

// Returns the code from the link that starts the newest mail to them.
pub fn mailed_code(name: Str, since: Checkpoint) -> Text {
  to_them: Text = "MAIL {name.lower_ascii()}@example.com"
  expect becomes_true(20s, () => not since.outgoing_calls(to_them).is_empty())
  line = copy last_as_reply(since.outgoing_calls(to_them)).body.lines()[0]
  Text(line.cut('#').1 else panic("it has no link"))
}

// ## Runs

pub fn details(title: Str, started: Int = -14) -> Details {
  Details { title, method: "", place: "", target: figure("1e-8"), started: day(started) }
}

// Adds a run with one of `errors` for each day up to `ending`, and returns its id.
pub fn run_with(owner: TestClient, title: Str, errors: Str, ending: Int = 0) -> Text {
  id = owner.send(Server.runs.start(details(title)))
  for reading in daily(errors, ending) {
    owner.send(
      Server.logbook.record(id, reading.step, reading.error, reading.day, restart: reading.restart)
    )
  }

  id
}

pub fn run_seen_by(member: TestClient, id: Str) -> Seen<Standing> {
  Seen.of(member.send(Server.board.one(id)).standing)
}

pub fn stop_run(owner: TestClient, id: Str, remark: Remark = "") {
  owner.send(Server.runs.stop(run_seen_by(owner, id), remark))
}

pub fn resume_run(owner: TestClient, id: Str) {
  owner.send(Server.runs.resume(run_seen_by(owner, id)))
}

// ## Readings

pub fn readings_of(member: TestClient, id: Str) -> List<Reading> {
  copy member.send(Server.board.one(id)).readings
}

pub fn steps_of(member: TestClient, id: Str) -> List<Int> {
  readings_of(member, id).map(reading => Int(reading.step))
}

// Each reading's total, with its mark if it has one.
pub fn outline(member: TestClient, id: Str) -> Text {
  readings = readings_of(member, id)
  sums = totals(readings)
  List
    .filled_by(readings.size, i => match readings[i].restart {
      some(restart) => Text("{restart.name}:{sums[i]}")
      none => Text("{sums[i]}")
    })
    .join(" ")
}

pub fn total_and_label(member: TestClient, id: Str) -> (Int, Label) {
  shown = member.send(Server.board.one(id))
  (totals(shown.readings)[shown.readings.size - 1], shown.label)
}

// Gives a run of up to four readings one that's below its target.
pub fn converge(owner: TestClient, id: Str) {
  owner.send(Server.logbook.record(id, 500, figure("1e-9")))
}

pub fn correct_reading(owner: TestClient, id: Str, at: Size, make_edit: fn(edit Reading)) {
  saved = copy readings_of(owner, id)[at]
  var corrected = copy saved
  make_edit(edit corrected)
  _ = owner.send(Server.logbook.correct(id, saved.id, Edit.of(saved, corrected)))
}

pub fn remove_reading(owner: TestClient, id: Str, at: Size) {
  owner.send(Server.logbook.remove(id, Seen.of(readings_of(owner, id)[at])))
}

// ## Requests

pub fn case_of(member: TestClient, id: Str) -> Case {
  member.send(Server.requests.about(id)) else panic("they're only a colleague")
}

pub fn case_seen_by(member: TestClient, id: Str) -> Seen<CaseStanding> {
  Seen.of(case_of(member, id).position)
}

pub fn ask_about(leader: TestClient, id: Str, text: Remark = "") {
  leader.send(Server.requests.ask(case_seen_by(leader, id), text))
}

pub fn withdraw_request(leader: TestClient, id: Str) {
  leader.send(Server.requests.withdraw(case_seen_by(leader, id)))
}

pub fn defend_run(owner: TestClient, id: Str, text: Defense) {
  owner.send(Server.requests.defend(case_seen_by(owner, id), text))
}

// ## Whole labs

// Returns Kaisa, who leads the group, and Aino, with the id of her stalled run.
pub fn lab_with_stall() -> (TestClient, TestClient, Text) {
  aino = invited("aino")
  id = run_with(aino, "Ozone", "1 2 3 4")
  (invited("kaisa", :leader), aino, id)
}

// Their days without a new best are 0, 3, 4, 6 and 5, and the last run has converged.
pub fn fill_lab(aino: TestClient, bo: TestClient) {
  _ = run_with(aino, "Ozone", "1e-2 1e-3 1e-5")
  _ = run_with(aino, "Ferrocene", "1e-4 3e-4 2e-4 3e-4")
  _ = run_with(bo, "Caffeine", "1e-3 2e-3 3e-3 4e-3", ending: -1)
  _ = run_with(bo, "Benzene", "5 4 6", ending: -5)
  _ = run_with(aino, "Water", "2 2 2 2 2 2")
  _ = run_with(bo, "Helium", "1e-3 1e-9")
}

// ## The page

pub fn sign_in_by_form(tab: BrowserTab, name: Str, password: Str) {
  tab.type("Email", "{name}@example.com")
  tab.type("Password", password)
  tab.click("Sign in")
}

pub fn enter_reading(tab: BrowserTab, step: Str, error: Str) {
  tab.type("Step count", step)
  tab.type("Error", error)
}

pub fn column(tab: BrowserTab, number: Int) -> List<Text> {
  tab.texts(css("tbody tr > :nth-child({number})"))
}

pub fn card_titles(tab: BrowserTab) -> List<Text> { tab.texts(css(".run-card h2")) }

// Improving, swinging, stalled, unwatched and asked.
pub fn tallies(tab: BrowserTab) -> Text { tab.texts(css(".tally strong")).join(" ") }

// Each card's request badge, or "" if it has none, once an open page has had time to catch up.
pub fn badges(tab: BrowserTab) -> List<Text> {
  wait(3s)
  List.filled_by(
    tab.count(css(".run-card")),
    i => tab.texts(css(".run-card:nth-child({i + 1}) .request-badge")).join(" "),
  )
}
