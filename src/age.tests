// Every screen gives a message the same age. A scene starts on Monday at 11:00, Finnish time.
import test_tabs { BrowserTab, css, open_blank_tab }
import server/scenarios { move_clock, wait }
import ./account { sign_in_by_form }
import ./main { play }
import ./requests { lab_with_stall, position }

with scenarios, test_tabs

fn badge(tab: BrowserTab) -> Text { tab.texts(css(".request-badge")).join(" ") }

fn ages(tab: BrowserTab) -> List<Text> { tab.texts(css("time")) }

test "screens that are left open give a request the same age" {
  play(() => {
    (kaisa, aino, id) = lab_with_stall()
    kaisa.send(Server.requests.ask(position(kaisa, id)))
    tabs = [aino.open_tab("/mine"), aino.open_tab("/runs/{id}"), kaisa.open_tab("/review")]
    steps: [(Duration, Str, Str)] = [
      (23h + 30m, "Asked yesterday", "23 hours ago"),  // Tuesday at 10:30
      (13h, "Asked yesterday", "yesterday"),           // 23:30
      (1h + 30m, "Asked 2 days ago", "2 days ago"),    // Wednesday at 01:00
    ]
    for (time, on_badge, age) in steps {
      move_clock(time)  // Open pages would call the server all through a `wait`.
      wait(1m)
      expect badge(tabs[0]) == on_badge and tabs.flat_map(tab => ages(tab)) == [age, age, age]
    }
  })
}

test "a reader in Tokyo gets Finland's days" {
  play(() => {
    (kaisa, _, id) = lab_with_stall()
    kaisa.send(Server.requests.ask(position(kaisa, id)))

    // It's Wednesday in Tokyo at both of these times.
    (time, age): (Duration, Str) = each((36h + 30m, "yesterday"), (38h, "2 days ago"))
    wait(time)
    tab = open_blank_tab()
    tab.set_time_zone("Asia/Tokyo")
    tab.visit("/mine")
    sign_in_by_form(tab, "aino", "a-password")
    expect badge(tab) == "Asked {age}" and ages(tab) == [age]
    tab.visit("/runs/{id}")
    expect ages(tab) == [age]
    tab.click("Account menu")
    tab.click("Sign out")
    sign_in_by_form(tab, "kaisa", "a-password")
    tab.visit("/review")
    expect ages(tab) == [age]
  })
}
