// The table of a run's readings, and its CSV.
import test_tabs { css }
import server/scenarios { becomes_true }
import ../share/samples { figure }
import ./helpers { column, invited, remove_reading, run_with }
import ./logbook
import ./main { play }

with scenarios, test_tabs

test "a reading's date and note reach the chart, the table and the CSV" {
  play(() => {
    aino = invited("aino")
    id = run_with(aino, "Ozone", "5", ending: -2)
    aino.send(Server.logbook.record(id, 250, figure("4e-3"), note: "Lisää, kiitos"))
    tab = aino.open_tab("/runs/{id}")
    expect tab.is_visible("step 250, today") and tab.is_visible("aino · started Feb 15, 2027")
    expect tab.attribute(css(".plot .dot:last-child"), "data-tip") == "4×10⁻³ at step 250, Mar 1"
    expect column(tab, 1) == ["2027-03-01", "2027-02-27"]
    expect column(tab, 5) == ["Lisää, kiitos", ""]

    tab.click("Download CSV")
    expect tab.downloads()[0].body.starts_with("\u{feff}")
    expect tab.downloads()[0].text().lines() == [
      "date,step,error,note,total,restart",
      "2027-02-27,100,5e0,,100,",
      `2027-03-01,250,4e-3,"Lisää, kiitos",250,`,
    ]
  })
}

test "an open table stays newest first as a restart comes and goes" {
  play(() => {
    aino = invited("aino")
    id = run_with(aino, "Ozone", "5 4")
    tab = aino.open_tab("/runs/{id}")
    for _ in 0..each(0, 2) { tab.click("Steps") }
    expect column(tab, 2) == ["200", "100"]
    aino.send(Server.logbook.record(id, 150, figure("3"), restart: :continued))
    expect becomes_true(5s, () => column(tab, 2) == ["150", "200", "100"])
    remove_reading(aino, id, 2)
    expect becomes_true(5s, () => column(tab, 2) == ["200", "100"]) and not tab.is_visible("Total")
  })
}
