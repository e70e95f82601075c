import test_tabs { css }
import server/scenarios
import ./helpers { card_titles, details, fill_lab, invited, tallies }
import ./main { play }
import ./runs

with scenarios, test_tabs

test "the board shows each running calculation's label and figures" {
  play(() => {
    (aino, bo) = (invited("aino"), invited("bo"))
    fill_lab(aino, bo)
    tab = bo.open_tab("/")
    expect tab.is_visible("5 calculations running")
    expect tallies(tab) == "1 1 2 1 0"
    expect card_titles(tab) == ["Ozone", "Ferrocene", "Caffeine", "Benzene", "Water"]
    expect tab.texts(css(".label-badge"))
      == ["Improving", "Swinging", "Stalled", "Unwatched", "Stalled"]
    expect [1, 2, 3, 4].map(n => tab.name_of(css(".run-card:nth-child({n}) .chart"))) == [
      "It set a new low within its last three readings.",
      "Its last three readings go up and down, with no new low.",
      "Its last three readings set no new low.",
      "No reading for 5 days. It was improving when last seen.",
    ]
    expect tab.texts(css(".forecast")) == ["About 2 days to go at this pace."]

    tab.click(css(".tally.is-stalled"))
    expect card_titles(tab) == ["Caffeine", "Water"]
    tab.type("Search", "BO")
    expect tab.texts(css(".run-card dt")) == ["Latest, yesterday", "Best, 4 days ago"]
    expect tab.texts(css(".run-card dd")) == ["4×10⁻³", "1×10⁻³"]
    tab.type("Search", "xenon")
    expect tab.is_visible("No run matches.")
  })
}

test "a search needs all of its words, and the tallies follow it" {
  play(() => {
    (aino, bo) = (invited("aino"), invited("bo"))
    fill_lab(aino, bo)
    _ = bo.send(Server.runs.start(Details { ..details("Neon"), method: "CCSD", place: "LUMI" }))
    tab = aino.open_tab("/")
    for search in ["neon", "ccsd", "lumi", "bo ccsd"] {
      tab.type("Search", search)
      expect card_titles(tab) == ["Neon"] and tab.is_visible("bo · CCSD")
      expect tallies(tab) == "0 0 0 1 0"
    }

    tab.click(css(".tally.is-stalled"))
    expect tab.is_visible("No run matches.")
    tab.click(css(".tally.is-stalled"))
    expect card_titles(tab) == ["Neon"]
  })
}
