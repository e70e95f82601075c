// Every run that's still going.
import icons { Icon }
import text_search
import ../../share/verdict { Label }
import ../../src/board { RunSummary }
import ./labels { LabelIcon }
import ./layout { Shell }
import ./run_card { RunCard }
import ./run_forms { NewRunButton }

// Each label has a tally. The last one counts the runs that are waiting for an answer.
table Tally | label: Label? {
  improving | :improving
  swinging  | :swinging
  stalled   | :stalled
  unwatched | :unwatched
  asked     | none
}

fn Tally.includes(self, run: RunSummary) -> Bool {
  if self is :asked { run.last_word?.stance == :asked } else { @label == run.label }
}

view BoardScreen(edit only: Tally? = none, edit search: Text = "") at "/" in Shell {
  live runs = await Server.board.running()
  live found = @runs.filter(run => is_match(run, @search))
  live shown = @found.filter(run => @only?.includes(run) else true)

  <title>"Lab board"</title>
  <header>
    <hgroup>
      <h1>"Lab board"</h1>
      <p>"{@runs.size.with_noun("calculation", "calculations")} running"</p>
    </hgroup>
    <div class="search">
      <input
        type="search"
        aria-label="Search"
        placeholder="Run, owner or method"
        value={edit @search}
      />
    </div>
    <NewRunButton/>
  </header>
  <div class="tallies" role="group" aria-label="Show only">
    for tally in Tally.all key tally {
      <button
        class="plain tally is-{tally.name}"
        aria-pressed={@only == tally}
        on.click={@only = if @only == tally { none } else { tally }}
      >
        <strong>"{@found.count(run => tally.includes(run))}"</strong>
        if tally.label is some(label) {
          <span>{label.title}</span>
          <LabelIcon label={label}/>
        } else {
          <span>"Asked"</span>
          <Icon name={icons.message_circle_question}/>
        }
      </button>
    }
  </div>
  if @runs.is_empty() {
    <p class="empty">"Nothing is running. Add a run, and then enter its figures once a day."</p>
  } else if @shown.is_empty() {
    <p class="empty">"No run matches."</p>
  }
  <ul class="run-cards">
    for run in @shown { <RunCard run={run}/> }
  </ul>
}

fn is_match(run: RunSummary, search: Str) -> Bool {
  (details, message) = (run.details, run.last_word?.text else "")
  about: Text = "{details.title} {run.owner} {details.method} {details.place} {message}"
  search.words().all(word => text_search.contains(about, word))
}
