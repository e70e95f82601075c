// The requests about a run, and the buttons to make or answer one.
import calls
import icons { Icon }
import widgets/dialog
import widgets/toasts
import ../../src/requests { Case, ShownMessage }
import ../../src/thread { Act }
import ./day_words { days }
import ./request_status { MessageAge }
import ./run_actions { StopButton }

table verb(act: Act) -> Str {
  :asked    => "asked: stop or defend?"
  :withdrew => "withdrew the request"
  :defended => "defended the run"
  :stopped  => "stopped the run"
}

pub view Conversation(case: Case) {
  <div class="card stack">
    <h2>"Stop or defend"</h2>
    if case.messages.is_empty() {
      <p>"Nobody has asked about this run."</p>
    } else {
      <Messages messages={case.messages}/>
    }
    if case.may_answer { <AnswerButtons case={case}/> }
    <LeaderButton case={case}/>
    <small class="muted">"Only the owner, group leaders and admins see this."</small>
  </div>
}

pub view Messages(messages: [ShownMessage]) {
  <ul class="timeline messages">
    for i, message in messages key i {
      <li>
        <small class="muted"><MessageAge age={message.age}/></small>
        <p><strong>{message.author}</strong>" {verb(message.act)}"</p>
        if not message.text.is_blank() { <p>"“{message.text.trim()}”"</p> }
      </li>
    }
  </ul>
}

// Asks or withdraws, whichever this person may do now.
pub view LeaderButton(case: Case) {
  live decision = calls.deciding_on(case.position)
  live title = case.run.details.title
  var is_asking = false

  if case.may_ask {
    <button class="small" aria-label="Ask about {@title}" on.click={@is_asking = true}>
      "Ask the owner"
    </button>
  } else if case.may_withdraw {
    <button
      class="small ghost"
      aria-label="Withdraw the request about {@title}"
      on.click={await Server.requests.withdraw(@decision.seen)}
    >
      "Withdraw"
    </button>
  }
  if @is_asking {
    <dialog.Dialog aria-label="Ask the owner" on.close={@is_asking = false}>
      <form
        on.submit={
          await Server.requests.ask(@decision.seen, form)
          @is_asking = false
        }
      >
        <h2>"Stop or defend {@title}?"</h2>
        <p class="muted">
          "It's {case.run.label.name}, with no new best for {days(case.run.days_without_best)}. "
          "{case.run.owner} will get an email, and the decision stays with them."
        </p>
        <label>"Message (optional)" <textarea name="text"></textarea></label>
        <footer>
          <button type="button" on.click={@is_asking = false}>"Cancel"</button>
          <button class="primary">"Send the request"</button>
        </footer>
      </form>
    </dialog.Dialog>
  }
}

pub view AnswerButtons(case: Case) {
  live decision = calls.deciding_on(case.position)
  var is_defending = false

  <div class="row">
    <button on.click={@is_defending = true}><Icon name={icons.shield}/>"Defend it"</button>
    <StopButton run={case.run} key={case.run.id} label="Stop it"/>
  </div>
  if @is_defending {
    <dialog.Dialog aria-label="Defend this run" on.close={@is_defending = false}>
      <form
        on.submit={
          await Server.requests.defend(@decision.seen, form)
          toasts.show("Your answer has been sent.", kind: :success)
        }
      >
        <h2>"Defend {case.run.details.title}"</h2>
        <label>"Why should it go on?" <textarea name="text" required></textarea></label>
        <footer>
          <button type="button" on.click={@is_defending = false}>"Cancel"</button>
          <button class="primary">"Send the answer"</button>
        </footer>
      </form>
    </dialog.Dialog>
  }
}
