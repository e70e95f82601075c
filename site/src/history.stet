// What the owner has done to a run, apart from adding readings.
import locale
import ../../src/board { HistoryEntry }
import ../../src/run { Change }

pub view History(events: [HistoryEntry]) {
  <div class="card stack">
    <h2>"History"</h2>
    <ul class="timeline history">
      for i, happened in events key i {
        <li>
          <small class="muted">{locale.date_time(happened.at)}</small>
          <p>{describe(happened.change)}</p>
        </li>
      }
    </ul>
  </div>
}

fn describe(change: Change) -> Text {
  match change {
    :stopped(remark) => if remark.is_blank() { "Stopped" } else { "Stopped: {remark}" }
    :resumed => "Resumed"
  }
}
