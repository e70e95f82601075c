// The daily round, where a researcher enters the figures for all of their runs.
import icons { Icon }
import ../../src/board { RunSummary }
import ../../src/requests { Case }
import ./conversation { AnswerButtons, Messages }
import ./layout { Shell }
import ./reading_form { ReadingForm }
import ./run_card { RunCard }
import ./run_forms { NewRunButton }

view MyRunsScreen() at "/mine" in Shell {
  live runs = await Server.board.mine()
  live to_answer = await Server.requests.to_answer()
  live due_count = @runs.count(run => is_due(run))

  <title>"My runs"</title>
  <header>
    <hgroup>
      <h1>"My runs"</h1>
      <p>
        if @due_count == 0 {
          "Nothing more to enter today"
        } else {
          "{@due_count.with_noun("run needs", "runs need")} today's reading"
        }
      </p>
    </hgroup>
    <NewRunButton/>
  </header>
  for case in @to_answer key case.run.id { <WaitingRequest case={case}/> }
  if @runs.is_empty() {
    <p class="empty">"You have nothing running. Add a run when you start a calculation."</p>
  }
  <ul class="run-cards">
    for run in @runs {
      <RunCard run={run}>
        if run.label is :converged {
          <p class="alert success"><Icon name={icons.party_popper}/>"It has reached its target."</p>
        } else {
          if is_due(run) {
            <p class="status warning">"Today's reading is due"</p>
          } else {
            <p class="status success">"Today's reading is in"</p>
          }
          <ReadingForm run={run} key={run.id}/>
        }
      </RunCard>
    }
  </ul>
}

view WaitingRequest(case: Case) {
  <div class="card request">
    <div class="stack">
      <h2><a href="/runs/{case.run.id}">{case.run.details.title}</a>" needs your answer"</h2>
      <Messages messages={case.messages[max(0, case.messages.size - 1)..]}/>
    </div>
    <AnswerButtons case={case}/>
  </div>
}

fn is_due(run: RunSummary) -> Bool { run.readings.last()?.day != run.today }
