// A name fits wherever it's shown, even if it has nowhere to break.
import calls { Edit }
import test_tabs { BrowserTab, css }
import server/scenarios
import ./account
import ./helpers { ask_about, defend_run, details, enter_reading, invited, run_with, stop_run }
import ./main { play }
import ./run { Details }
import ./runs

with scenarios, test_tabs

const job_file = "FeMoco_CASSCF_54e_36o_def2TZVP_DKH2_broken_symmetry_BS7_restart3"

fn check_buttons(tab: BrowserTab, within: Str, count: Int) {
  frame = tab.bounding_box(css(within))
  buttons = tab.bounding_boxes(css("{within} button"))
  expect buttons.size == count and not tab.overflows_horizontally(css("html, {within}"))
  for button in buttons {
    expect frame.x <= button.x and button.x + button.width <= frame.x + frame.width
  }
}

test "Review shows each row's whole button beside long names" {
  play(() => {
    (aino, kaisa) = (invited("aino"), invited("kaisa", :leader))
    _ = run_with(aino, "Ozone", "1 2 3 4")
    for name in [Text(job_file), "W".repeat(80)] {
      ask_about(kaisa, run_with(aino, name, "1 2 3 4"))
    }

    tab = kaisa.open_tab("/review")
    tab.resize(1280, 800)
    buttons = tab.bounding_boxes(css("tbody button"))
    expect buttons.size == 3 and buttons.all(it => it.x + it.width <= 1280.0)
    expect not tab.overflows_horizontally(css("html, main, main div:has(table)"))
  })
}

test "on a phone, a long name is asked about, defended and stopped within the window" {
  play(() => {
    (aino, kaisa) = (invited("aino"), invited("kaisa", :leader))
    name = each(Text(job_file), "W".repeat(80))
    id = run_with(aino, name, "1 2 3 4")
    leader = kaisa.open_tab("/runs/{id}")
    leader.resize(360, 740)
    leader.click("Ask about {name}")
    check_buttons(leader, "dialog", 2)
    leader.click("Send the request")

    owner = aino.open_tab("/mine")
    owner.resize(360, 740)
    for address in [Text("/mine"), "/runs/{id}"] {
      owner.visit(address)
      expect not owner.overflows_horizontally(css("html"))
      for button in [Text("Defend it"), "Stop it"] {
        owner.click(button)
        check_buttons(owner, "dialog", 2)
        owner.click("Cancel")
      }
    }
  })
}

// ## Everywhere

// No text spills out of its box, and no box or table out of the window.
// A row's last cell is left out, since the table lets an icon button overhang it.
fn check_fit(tab: BrowserTab, width: Int) {
  boxes = "html, dialog, .card, h1, h2, p, tbody tr > :not(:last-child), .toasts *, [popover]"
  expect not tab.overflows_horizontally(css(boxes))
  for box in tab.bounding_boxes(css("{boxes}, table")) {
    expect box.x >= 0.0 and box.x + box.width <= F64(width)
  }
}

fn check_dialog(tab: BrowserTab, width: Int, button: Str) {
  tab.click(button)
  check_fit(tab, width)
  tab.click("Cancel")
}

test "the widest names fit every screen, dialog and notice" {
  set_time_limit(120s)
  play(() => {
    (width, name) = (each(360, 1024, 1280), "W".repeat(80))
    (aino, kaisa) = (invited("aino"), invited("kaisa", :leader))
    _ = aino.send(Server.account.rename(Edit.of("aino", "M".repeat(100))))
    id = run_with(aino, name, "1 2 3 4")
    widest = Details { ..details(name), method: name, place: name }
    _ = aino.send(Server.runs.update(id, Edit.of(details(name), widest)))

    leader = kaisa.open_tab("/review")
    leader.resize(width, 800)
    check_dialog(leader, width, "Ask about {name}")
    ask_about(kaisa, id, name)
    owner = aino.open_tab("/mine")
    owner.resize(width, 800)
    for button in [Text("Defend it"), "Stop it"] { check_dialog(owner, width, button) }
    enter_reading(owner, "500", "5")
    owner.click("Record")
    expect owner.is_visible("Reading saved for {name}.")
    check_fit(owner, width)

    defend_run(aino, id, name)
    for address in [Text("/"), "/review", "/runs/{id}", "/people"] {
      leader.visit(address)
      check_fit(leader, width)
    }

    owner.visit("/runs/{run_with(aino, name, "")}")
    for button in [Text("Edit"), "Delete"] { check_dialog(owner, width, button) }
    stop_run(aino, id)
    owner.visit("/archive")
    check_fit(owner, width)
    owner.click(css("button:not(th *)", showing: "Owner"))
    check_fit(owner, width)
  })
}
