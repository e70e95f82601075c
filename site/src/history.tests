import messages
import ../../share/samples { day, figure }

with Intl = messages.English {}

fn sample() -> Reading {
  Reading {
    id: "1",
    step: 111,
    error: figure("2.5"),
    day: day(0),
    note: "Looks stuck",
    restart: :continued,
  }
}

// Each part of a reading, as the history would print it. A new field has to be added here.
fn parts(reading: Reading) -> List<Text> {
  Reading { id: _, step, error, day: read_on, note, restart } = reading
  ["{step}", error.pretty(), locale.date(read_on), note, restart?.words else ""]
}

test "whatever a correction changes, the history shows both the old and the new" {
  old_reading = sample()
  new_reading = Reading {
    id: old_reading.id,
    step: each(old_reading.step, 999),
    error: each(old_reading.error, figure("7.5")),
    day: each(old_reading.day, day(-3)),
    note: each("Looks stuck", "Going well", ""),
    restart: each(none, some(Restart.continued), some(Restart.new_attempt)),
  }

  (from, to) = each((old_reading, new_reading), (new_reading, old_reading))
  (entry, before, after) = (describe(:corrected(from, to)), parts(from), parts(to))
  for i, part in before {
    if part != after[i] { expect entry.contains(part) and entry.contains(after[i]) }
  }
}

test "the history shows all of a reading that's removed, or is the first after a restart" {
  entry = describe(each(Change.removed(sample()), Change.restarted(sample())))
  for part in parts(sample()) { expect entry.contains(part) }
}
