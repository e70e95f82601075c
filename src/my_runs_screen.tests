// Which runs are in the daily round. Its form is tested in reading_form.tests.
import test_tabs
import server/scenarios
import ./helpers { card_titles, enter_reading, invited, run_with }
import ./main { play }

with scenarios, test_tabs

test "only the runs with no reading today are counted as due" {
  play(() => {
    aino = invited("aino")
    _ = (run_with(aino, "Ozone", "5"), run_with(aino, "Neon", "5", -1), run_with(aino, "Argon", ""))
    expect aino.open_tab("/mine").is_visible("2 runs need today's reading")
  })
}

test "a run that converges stays among its owner's for the rest of that day" {
  play(() => {
    aino = invited("aino")
    _ = (run_with(aino, "Ozone", "5"), run_with(aino, "Neon", "1e-9", ending: -1))
    tab = aino.open_tab("/mine")
    enter_reading(tab, "200", "9e-9")
    tab.click("Record")
    expect card_titles(tab) == ["Ozone"]
    expect tab.is_visible("It has reached its target.") and not tab.is_visible("Record")
  })
}
