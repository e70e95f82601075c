// Every screen gives a message the same age. A scene starts on Monday at 11:00, Finnish time.
import test_tabs { BrowserTab, css, open_blank_tab }
import server/scenarios { move_clock, wait }
import ./helpers { ask_about, badges, defend_run, lab_with_stall, run_with, sign_in_by_form }
import ./main { play }

with scenarios, test_tabs

fn ages(tab: BrowserTab) -> List<Text> { tab.texts(css("time")) }

test "a badge ages at midnight in Finland" {
  play(() => {
    (kaisa, _, id) = lab_with_stall()
    wait(12h + 50m)  // It's now 23:50 there.
    ask_about(kaisa, id)
    tab = kaisa.open_tab("/")
    expect badges(tab) == ["Asked today"]
    wait(20m)
    expect badges(tab) == ["Asked yesterday"]
  })
}

test "Review gives hours at first, and then the same days as the badge" {
  play(() => {
    (kaisa, aino, waiting) = lab_with_stall()
    (defended, _) = (run_with(aino, "Neon", "1 2 2 2"), run_with(aino, "Argon", "5 4"))
    wait(12h + 50m)  // It's now 23:50 in Finland.
    ask_about(kaisa, waiting)
    ask_about(kaisa, defended)
    defend_run(aino, defended, "Soon")
    (time, on_review, on_badge): (Duration, Str, Str) = each(
      (20m + 5s, "20 minutes ago", "yesterday"),
      (23h + 55m, "23 hours ago", "yesterday"),
      (24h + 5m, "yesterday", "yesterday"),
      (24h + 20m, "2 days ago", "2 days ago"),
      (24h * 8 + 20m, "9 days ago", "9 days ago"),
    )
    wait(time)
    tab = kaisa.open_tab("/review")
    expect tab.texts(css("tbody .status")) == ["Waiting", "Defended"]
    expect tab.texts(css("tbody .status + small")) == ["asked {on_review}", "{on_review}: “Soon”"]
    tab.click("Board")
    expect badges(tab) == ["Asked {on_badge}", "Defended {on_badge}", ""]
  })
}

test "screens that are left open give a request the same age" {
  play(() => {
    (kaisa, aino, id) = lab_with_stall()
    ask_about(kaisa, id)
    tabs = [aino.open_tab("/mine"), aino.open_tab("/runs/{id}"), kaisa.open_tab("/review")]
    steps: [(Duration, Str, Str)] = [
      (23h + 30m, "Asked yesterday", "23 hours ago"),  // Tuesday at 10:30
      (13h, "Asked yesterday", "yesterday"),           // 23:30
      (1h + 30m, "Asked 2 days ago", "2 days ago"),    // Wednesday at 01:00
    ]
    for (time, on_badge, age) in steps {
      move_clock(time)  // Open pages would call the server all through a `wait`.
      wait(1m)
      expect badges(tabs[0]) == [on_badge] and tabs.flat_map(tab => ages(tab)) == [age, age, age]
    }
  })
}

test "a reader in Tokyo gets Finland's days" {
  play(() => {
    (kaisa, _, id) = lab_with_stall()
    ask_about(kaisa, id)

    // It's Wednesday in Tokyo at both of these times.
    (time, age): (Duration, Str) = each((36h + 30m, "yesterday"), (38h, "2 days ago"))
    wait(time)
    tab = open_blank_tab()
    tab.set_time_zone("Asia/Tokyo")
    tab.visit("/mine")
    sign_in_by_form(tab, "aino", "a-password")
    expect badges(tab) == ["Asked {age}"] and ages(tab) == [age]
    tab.visit("/runs/{id}")
    expect ages(tab) == [age]
    tab.click("Account menu")
    tab.click("Sign out")
    sign_in_by_form(tab, "kaisa", "a-password")
    tab.visit("/review")
    expect ages(tab) == [age]
  })
}

test "a screen that's offline doesn't age a request past its own card" {
  play(() => {
    (kaisa, aino, id) = lab_with_stall()
    ask_about(kaisa, id)
    tab = aino.open_tab("/mine")
    tab.set_network(:offline)
    move_clock(38h)
    wait(2m)
    expect badges(tab) == ["Asked today"] and ages(tab) == ["now"]
    tab.set_network(:ok)
    wait(2m)
    expect badges(tab) == ["Asked 2 days ago"] and ages(tab) == ["2 days ago"]
  })
}

// ## Against a model

type Days = Int where 0 <= it <= 2
type Hours = Int where 0 <= it < 24
type Minutes = Int where 0 <= it < 60

// Three of these end before summer time begins.
data Gap { days: Days, hours: Hours, minutes: Minutes }

// Moves both the clock and `minute`, which counts from Monday's midnight in Finland.
fn Gap.pass(self, edit minute: Int) -> Int {
  length = (@days * 24 + @hours) * 60 + @minutes
  move_clock(1m * length)
  minute += length
  minute
}

fn expected_days(said: Int, now: Int) -> Text {
  days = now / 1440 - said / 1440
  if days == 0 { "today" } else if days == 1 { "yesterday" } else { "{days} days ago" }
}

fn expected_age(said: Int, now: Int) -> Text {
  match now - said {
    0 => "now"
    1..=59 => "{(now - said).with_noun("minute", "minutes")} ago"
    60..=1439 => "{((now - said) / 60).with_noun("hour", "hours")} ago"
    else => expected_days(said, now)
  }
}

test "every message has its true age on every screen" (gaps: (Gap, Gap, Gap)) {
  set_time_limit(120s)
  play(() => {
    (kaisa, aino, id) = lab_with_stall()
    var minute = 11 * 60
    asked = gaps.0.pass(edit minute)
    ask_about(kaisa, id)
    defended = gaps.1.pass(edit minute)
    owner = aino.open_tab("/mine")
    expect ages(owner) == [expected_age(asked, defended)]
    expect badges(owner) == ["Asked {expected_days(asked, defended)}"]
    owner.close()

    defend_run(aino, id, "It will turn")
    now = gaps.2.pass(edit minute)
    leader = kaisa.open_tab("/runs/{id}")
    expect ages(leader) == [expected_age(asked, now), expected_age(defended, now)]
    leader.click("Review")
    expect ages(leader) == [expected_age(defended, now)]
    leader.click("Board")
    expect badges(leader) == ["Defended {expected_days(defended, now)}"]
  })
}
