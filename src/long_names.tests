// A run's name fits wherever it's shown, even if it has nowhere to break.
import test_tabs { BrowserTab, css }
import server/scenarios
import ./account { joined }
import ./main { play }
import ./people { invited }
import ./requests { position }
import ./runs { run_with }

with scenarios, test_tabs

const job_file = "FeMoco_CASSCF_54e_36o_def2TZVP_DKH2_broken_symmetry_BS7_restart3"

fn check_buttons(tab: BrowserTab, within: Str, count: Int) {
  frame = tab.bounding_box(css(within))
  buttons = tab.bounding_boxes(css("{within} button"))
  expect buttons.size == count and not tab.overflows_horizontally(css("html, {within}"))
  for button in buttons {
    expect frame.x <= button.x and button.x + button.width <= frame.x + frame.width
  }
}

test "Review shows each row's whole button beside long names" {
  play(() => {
    (aino, (kaisa, _)) = (joined("aino"), invited("kaisa", :leader))
    _ = run_with(aino, "Ozone", "1 2 3 4")
    for name in [Text(job_file), "W".repeat(80)] {
      kaisa.send(Server.requests.ask(position(kaisa, run_with(aino, name, "1 2 3 4"))))
    }

    tab = kaisa.open_tab("/review")
    tab.resize(1280, 800)
    buttons = tab.bounding_boxes(css("tbody button"))
    expect buttons.size == 3 and buttons.all(it => it.x + it.width <= 1280.0)
    expect not tab.overflows_horizontally(css("html, main, main div:has(table)"))
  })
}

test "on a phone, a long name is asked about, defended and stopped within the window" {
  play(() => {
    (aino, (kaisa, _)) = (joined("aino"), invited("kaisa", :leader))
    name = each(Text(job_file), "W".repeat(80))
    id = run_with(aino, name, "1 2 3 4")
    leader = kaisa.open_tab("/runs/{id}")
    leader.resize(360, 740)
    leader.click("Ask about {name}")
    check_buttons(leader, "dialog", 2)
    leader.click("Send the request")

    owner = aino.open_tab("/mine")
    owner.resize(360, 740)
    for address in [Text("/mine"), "/runs/{id}"] {
      owner.visit(address)
      expect not owner.overflows_horizontally(css("html"))
      for button in [Text("Defend it"), "Stop it"] {
        owner.click(button)
        check_buttons(owner, "dialog", 2)
        owner.click("Cancel")
      }
    }
  })
}
