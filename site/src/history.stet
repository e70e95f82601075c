// What the owner has done to a run, apart from adding readings.
import locale
import ../../share/readings { Reading }
import ../../src/board { HistoryEntry }
import ../../src/run { Change }

pub view History(events: [HistoryEntry]) {
  <div class="card stack">
    <h2>"History"</h2>
    <ul class="timeline history">
      for i, happened in events key i {
        <li>
          <small class="muted">{locale.date_time(happened.at)}</small>
          <p>{describe(happened.change)}</p>
        </li>
      }
    </ul>
  </div>
}

fn describe(change: Change) -> Text {
  match change {
    :stopped(remark) => if remark.is_blank() { "Stopped" } else { "Stopped: {remark}" }
    :resumed => "Resumed"
    :corrected(from, to) if figures(from) == figures(to) => "Changed the note at step {to.step}"
    :corrected(from, to) => "Corrected {figures(from)} to {figures(to)}"
    :removed(reading) => "Removed {figures(reading)}"
    :target_moved(from, to) => "Moved the target from {from.pretty()} to {to.pretty()}"
    :start_moved(from, to) => "Moved the start from {locale.date(from)} to {locale.date(to)}"
  }
}

fn figures(reading: Reading) -> Text {
  "{reading.error.pretty()} at step {reading.step} ({locale.date(reading.day)})"
}
