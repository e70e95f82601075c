// Tables that are too long for one page.
import test_tabs { css }
import server/scenarios { becomes_true, wait }
import ../share/samples { figure }
import ./helpers { column, invited, remove_reading, resume_run, run_with, stop_run }
import ./logbook
import ./main { play }

with scenarios, test_tabs

test "a long run's first reading is on the table's last page" {
  play(() => {
    aino = invited("aino")
    id = run_with(aino, "Ozone", "5")
    for step in 101..=125 { aino.send(Server.logbook.record(id, step, figure("5"))) }
    tab = aino.open_tab("/runs/{id}")
    tab.click("Next page")
    expect column(tab, 2) == ["100"]
  })
}

test "a list that's too long for one page goes on to the next" {
  play(() => {
    aino = invited("aino")
    _ = run_with(aino, "Ozone", "5")
    for i in 0..25 { _ = run_with(aino, "Scan {i}", "") }
    tab = invited("kaisa", :leader).open_tab("/review")
    tab.click("Next page")
    expect tab.texts(css("tbody a")) == ["Ozone"]
  })
}

test "a list that's shown ten at a time keeps its pages when it shrinks to 25" {
  play(() => {
    aino = invited("aino")
    ids = List.filled_by(26, i => run_with(aino, "Scan {i}", ""))
    tab = invited("kaisa", :leader).open_tab("/review")
    tab.type("Rows per page", "10")
    stop_run(aino, ids[0])
    expect becomes_true(5s, () => not tab.is_visible("Scan 0"))
    expect tab.count(css("tbody a")) == 10 and tab.is_visible("Next page")
  })
}

type PagedTable = readings | review | archive

test "every row of a table can be reached as the table shrinks, whatever the size of its pages" {
  set_time_limit(2m)
  play(() => {
    (aino, kaisa) = (invited("aino"), invited("kaisa", :leader))
    ids = List.filled_by(26, i => run_with(aino, "Scan {i}", "5"))
    for step in 101..=125 { aino.send(Server.logbook.record(ids[0], step, figure("5"))) }
    kind = PagedTable.all[each(0..PagedTable.all.size)]
    if kind is :archive {
      for id in ids { stop_run(aino, id) }
    }

    tab = kaisa.open_tab(if kind is :readings { "/runs/{ids[0]}" } else { "/{kind.name}" })
    tab.type("Rows per page", each("10", "25", "100"))
    match kind {
      :readings => remove_reading(aino, ids[0], 0)
      :review => stop_run(aino, ids[0])
      :archive => resume_run(aino, ids[0])
    }

    wait(3s)
    var reached = Set.of(tab.texts(css("tbody tr")))
    while tab.is_visible("Next page") and not tab.is_disabled("Next page") {
      tab.click("Next page")
      for row in tab.texts(css("tbody tr")) { reached.add(row) }
    }

    expect reached.size == 25
  })
}
