// What the owner has done to a run, apart from adding readings.
import locale
import ../../share/readings { Reading }
import ../../src/board { HistoryEntry }
import ../../src/run { Change }

pub view History(events: [HistoryEntry]) {
  <div class="card stack">
    <h2>"History"</h2>
    <ul class="timeline history">
      for i, happened in events key i {
        <li>
          <small class="muted">{locale.date_time(happened.at)}</small>
          <p>{describe(happened.change)}</p>
        </li>
      }
    </ul>
  </div>
}

fn describe(change: Change) -> Text {
  match change {
    :stopped(remark) => if remark.is_blank() { "Stopped" } else { "Stopped: {remark}" }
    :resumed => "Resumed"
    :corrected(from, to) => describe_correction(from, to)
    :removed(reading) if reading.note.is_blank() => "Removed {figures(reading)}"
    :removed(reading) => "Removed {figures(reading)}, whose note was {quoted(reading.note)}"
    :target_moved(from, to) => "Moved the target from {from.pretty()} to {to.pretty()}"
    :start_moved(from, to) => "Moved the start from {locale.date(from)} to {locale.date(to)}"
  }
}

fn describe_correction(from: Reading, to: Reading) -> Text {
  var lines = List<Text>()
  if (from.step, from.error, from.day) != (to.step, to.error, to.day) {
    lines.push("Corrected {figures(from)} to {figures(to)}")
  }

  if from.note != to.note {
    lines.push("Changed the note at step {to.step} from {quoted(from.note)} to {quoted(to.note)}")
  }

  lines.join("\n")
}

fn quoted(note: Str) -> Text {
  if note.is_blank() { "nothing" } else { "“{note}”" }
}

fn figures(reading: Reading) -> Text {
  "{reading.error.pretty()} at step {reading.step} ({locale.date(reading.day)})"
}
