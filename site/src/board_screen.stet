// Every run that's still going.
import text_search
import ../../share/verdict { Label }
import ../../src/board { RunSummary }
import ./labels { LabelIcon }
import ./layout { Shell }
import ./run_card { RunCard }
import ./run_forms { NewRunButton }

view BoardScreen(edit only: Label? = none, edit search: Text = "") at "/" in Shell {
  live runs = await Server.board.running()
  live found = @runs.filter(run => is_match(run, @search))
  live shown = @found.filter(run => @only is none or @only == run.label)

  <title>"Lab board"</title>
  <header>
    <hgroup>
      <h1>"Lab board"</h1>
      <p>"{@runs.size.with_noun("calculation", "calculations")} running"</p>
    </hgroup>
    <div class="search">
      <input
        type="search"
        aria-label="Search"
        placeholder="Run, owner or method"
        value={edit @search}
      />
    </div>
    <NewRunButton/>
  </header>
  <div class="tallies" role="group" aria-label="Show one label">
    for label in Label.all.filter(it => it.is_running()) key label {
      <button
        class="plain tally is-{label.name}"
        aria-pressed={@only == label}
        on.click={@only = if @only == label { none } else { label }}
      >
        <strong>"{@found.count(run => run.label == label)}"</strong>
        <span>{label.title}</span>
        <LabelIcon label={label}/>
      </button>
    }
  </div>
  if @runs.is_empty() {
    <p class="empty">"Nothing is running. Add a run, and then enter its figures once a day."</p>
  } else if @shown.is_empty() {
    <p class="empty">"No run matches."</p>
  }
  <ul class="run-cards">
    for run in @shown { <RunCard run={run}/> }
  </ul>
}

fn is_match(run: RunSummary, search: Str) -> Bool {
  about: Text = "{run.details.title} {run.owner} {run.details.method} {run.details.place}"
  search.words().all(word => text_search.contains(about, word))
}
