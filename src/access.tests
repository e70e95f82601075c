import server/access_test { Customer }
import server/scenarios { TestClient, anonymous }
import server/two_worlds
import ./helpers {
  ask_about, case_seen_by, correct_reading, defend_run, id_of, invited, lab_with_stall, readings_of,
  resume_run, run_with, signed_in, stop_run, withdraw_request,
}
import ./main { play }
import ./people
import ./requests

// This fails if a user can see or change what's another's, or use what's only for staff. It finds
// each export by itself. What the whole lab is meant to share is listed here.
test "each route keeps users apart" with scenarios {
  set_time_limit(5m)
  access_test.run(play, set_up_users, [
    :shared("/_calls/account/join"),
    :shared("/_calls/reset/*"),
    :shared("/_calls/archive/list"),
    :shared("/_calls/board/*"),
  ])
}

// The test above lets a `:shared` route send anything. This one plays a scene twice, changing only
// a secret, and fails if any route then sends an outsider something different.
test "only a leader can tell what a member's email address is" with scenarios {
  set_time_limit(5m)
  two_worlds.run(play, worlds => {
    (admin, bo) = (signed_in("admin"), invited("bo"))
    _ = worlds.secretly_either(
      owner: admin,
      outsiders: [bo, anonymous()],
      () => admin.post_call(Server.people.invite("Ann", "ann@example.com", :researcher)),
      () => admin.post_call(Server.people.invite("Ann", "amy@example.com", :researcher)),
    )

    // The test can't make up these calls by itself.
    correct_stop_and_resume(bo, run_with(bo, "Ozone", "5"))
  })
}

test "a colleague can't tell that an owner has been asked, or what they answered" with scenarios {
  set_time_limit(5m)
  two_worlds.run(play, worlds => {
    ((kaisa, aino, id), bo) = (lab_with_stall(), invited("bo"))
    _ = worlds.secretly(owner: aino, outsiders: [bo, anonymous()], () => {
      ask_about(kaisa, id, "Is it stuck?")
      aino.post_call(Server.requests.defend(case_seen_by(aino, id), "It will turn"))
    })
  })
}

// What a leader may use comes after `except`, so that a route that's added later is refused too.
const only_for_admins = """
  /_calls/people/* except /_calls/people/list /_calls/people/invite /_calls/people/withdraw
  /_calls/people/set_disabled
  """

// This is called for each of two users, on one server. If the test can't make an export work, it
// prints a line to add here, and a release waits for that.
fn set_up_users(name: Str) -> Customer {
  (user, signed_out, admin) = (invited(name), invited("old-{name}"), signed_in("admin"))
  expect signed_out.post("/_calls/sign_out", "").status() == 204
  (leader, leaver) = (invited("leader-{name}", :leader), invited("left-{name}", :leader))
  leaver_id = id_of(admin, "left-{name}")
  id = run_with(user, "Ozone", "5 continued:50:4")
  correct_stop_and_resume(user, id)
  ask_about(leader, id)
  withdraw_request(leader, id)
  ask_about(leader, id)
  defend_run(user, id, "It will turn")
  ask_about(leader, id)
  Customer {
    people: [user],
    staff: [copy admin, copy leader],  // They may see every user's data.
    staff_only: [
      "/_calls/people/*", "/_calls/review/*", "/_calls/requests/ask", "/_calls/requests/withdraw",
    ],
    refused: [(signed_out, "/_calls/account/my_name"), (leader, only_for_admins)],
    leavers: [(leaver, admin.new_call(Server.people.set_disabled(leaver_id, true)))],
  }
}

fn correct_stop_and_resume(owner: TestClient, id: Str) {
  correct_reading(owner, id, readings_of(owner, id).size - 1, (edit _) => {})
  stop_run(owner, id)
  resume_run(owner, id)
}
