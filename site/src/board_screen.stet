// Every run that's still going.
import ../../src/board
import ./layout { Shell }
import ./run_forms { NewRunDialog }

view BoardScreen() at "/" in Shell {
  live runs = await Server.board.running()
  var is_adding = false

  <title>"Board"</title>
  <header>
    <h1>"Lab board"</h1>
    <button class="primary" on.click={@is_adding = true}>"New run"</button>
  </header>
  if @is_adding { <NewRunDialog on.close={@is_adding = false}/> }
  <ul class="list">
    for run in @runs {
      <li>"{run.details.title}, {run.owner}, {run.details.target.pretty()}"</li>
    }
  </ul>
}
