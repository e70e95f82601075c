import ./samples { continued_run, daily, day, figure, second_attempt_run }

fn label_of(errors: Str, days_old: Int = 0) -> Label {
  label(daily(errors, ending: -days_old), figure("1e-8"), day(0))
}

test "a run is improving while one of its last three readings set a new low" {
  expect label_of(each("5", "5 6", "5 6 5", "5 4 3 2", "5 4 6 5", "5 9 6 9 4.999")) == :improving
}

test "three readings with no new low are a stall, even if they fall or tie with the best" {
  expect label_of(each("1 2 3 4", "1 4 3 2", "1 1 1 1", "1 3 2 1", "1 2 2 3", "1 2 3 3"))
    == :stalled
}

test "they're a swing if the middle one is a peak or a dip" {
  expect label_of(each("1 3 2 3", "1 2 3 2", "1 1 2 1", "9 1 5 5 5 4 6")) == :swinging
}

test "a run is unwatched before its first reading, and from the third day after its latest" {
  expect label_of("") == :unwatched
  expect label_of("5 4", days_old: 2) == :improving
  expect label_of(each("5 4", "1 2 3 4", "1 3 2 3"), days_old: each(3, 4000)) == :unwatched
}

test "a run has converged only while its latest error is below the target" {
  expect label_of("5 9.9e-9", days_old: each(0, 30)) == :converged
  expect label_of(each("5 1e-8", "1e-9 5")) == :improving
}

test "a new attempt is judged by itself, and a continued one along with what came before" {
  expect label_of(second_attempt_run) == :improving and label_of(continued_run) == :swinging
  expect label_of("1e-4 new_attempt:10:1e-2 20:2e-2 30:3e-2") == :improving
  expect label_of("1e-4 new_attempt:10:1e-2 20:2e-2 30:3e-2 40:4e-2") == :stalled
  expect label_of("1 new_attempt:10:5 20:7 continued:5:6 9:7") == :swinging
  expect label_of("1 2 3 continued:10:4") == :stalled
}

test "a restart doesn't change when a run has converged or is unwatched" {
  expect label_of("1 2 3 4 new_attempt:10:5e-9") == :converged
  expect label_of(second_attempt_run, days_old: 3) == :unwatched
}

test "the lead-in is the reading before the last three, unless that's in an earlier attempt" {
  (errors, position): (Str, Size) = each(
    ("", 0),
    ("5 4 3", 0),
    ("5 4 3 2 1", 1),
    (continued_run, 1),
    ("5 4 3 new_attempt:10:9 20:8", 3),
    (second_attempt_run, 4),
  )
  expect lead_in_position(daily(errors)) == position
}
