// What the owner has done to a run, apart from adding readings that have no mark.
import locale
import ../../share/readings { Reading, Restart }
import ../../src/board { HistoryEntry }
import ../../src/run { Change }

pub view History(events: [HistoryEntry]) {
  live may_share_counts = events.any(it => adds_a_mark(it.change))

  <div class="card stack">
    <h2>"History"</h2>
    <ul class="timeline history">
      for i, happened in events key i {
        <li>
          <small class="muted">{locale.date_time(happened.at)}</small>
          <p>{describe(happened.change, @may_share_counts)}</p>
        </li>
      }
    </ul>
  </div>
}

fn adds_a_mark(change: Change) -> Bool {
  match change {
    :restarted(reading) | :corrected(_, reading) => reading.restart is not none
    else => false
  }
}

fn describe(change: Change, may_share_counts: Bool = false) -> Text {
  match change {
    :stopped(remark) => if remark.is_blank() { "Stopped" } else { "Stopped: {remark}" }
    :resumed => "Resumed"
    :corrected(from, to) => describe_correction(from, to, may_share_counts)
    :removed(reading) => "Removed {figures(reading)}{marked(reading)}{noted(reading)}"
    :restarted(reading) => "Restarted, with {figures(reading)}{marked(reading)}{noted(reading)}"
    :target_moved(from, to) => "Moved the target from {from.pretty()} to {to.pretty()}"
    :start_moved(from, to) => "Moved the start from {locale.date(from)} to {locale.date(to)}"
  }
}

fn describe_correction(from: Reading, to: Reading, may_share_counts: Bool) -> Text {
  var lines = List<Text>()
  if (from.step, from.error, from.day) != (to.step, to.error, to.day) {
    lines.push("Corrected {figures(from)} to {figures(to)}")
  }

  if from.note != to.note {
    which: Text = if may_share_counts { "on {figures(to)}" } else { "at step {to.step}" }
    lines.push("Changed the note {which} from {quoted(from.note)} to {quoted(to.note)}")
  }

  if from.restart != to.restart {
    marks: Text = "from {mark(from.restart)} to {mark(to.restart)}"
    lines.push("Changed the restart mark {marks} on {figures(to)}{noted(to)}")
  }

  lines.join("\n")
}

fn mark(restart: Restart?) -> Text { quoted(restart?.words else "") }

fn marked(reading: Reading) -> Text {
  if reading.restart is none { "" } else { ", marked {mark(reading.restart)}" }
}

fn noted(reading: Reading) -> Text {
  if reading.note.is_blank() { "" } else { ", whose note was {quoted(reading.note)}" }
}

fn quoted(note: Str) -> Text {
  if note.is_blank() { "nothing" } else { "“{note}”" }
}

fn figures(reading: Reading) -> Text {
  "{reading.error.pretty()} at step {reading.step} ({locale.date(reading.day)})"
}
