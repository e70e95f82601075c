import ./samples { continued_run, daily, day, second_attempt_run }

test "the best reading is the first to reach the lowest error" {
  readings = daily("5 2 3 2 4")
  expect best(readings)?.step == 200 and count_since_best(readings) == 3
  expect [0, 1, 2, 3, 4].filter(i => is_new_low(readings, i)) == [0, 1]
  expect best([]) is none and count_since_best([]) == 0
}

test "readings can't be held with a step that doesn't rise, or a day that goes back" {
  var readings = daily("5 4 3")
  readings[2].day = day(-1)
  expect Readings.of(readings) is not none
  match each("same step", "lower step", "earlier day") {
    "same step" => readings[2].step = 200
    "lower step" => readings[1].step = 99
    else => readings[2].day = day(-2)
  }

  expect Readings.of(readings) is none
}

test "a total adds the last count before each restart, of either kind" {
  expect totals(daily(second_attempt_run)) == [100, 200, 300, 400, 500, 600, 700, 800]
  expect totals(daily(continued_run)) == [100, 200, 300, 350, 450]
  expect totals(daily("0:5 continued:1:5 new_attempt:1:5 continued:9:5")) == [0, 1, 2, 11]
  expect totals([]).is_empty()
}

test "readings can't be held with a mark on the first, a marked 0 or too large a total" {
  expect Readings.of(daily("999999999999:5 continued:1:4")) is not none
  errors = each("continued:100:5", "5 new_attempt:0:4", "999999999999:5 continued:1:4 2:3")
  expect Readings.of(daily(errors)) is none
}

test "only a new attempt has new lows of its own, and the best is still the whole run's" {
  (a, b) = (daily(second_attempt_run), daily(continued_run))
  expect [0, 1, 2, 3, 4, 5, 6, 7].filter(i => is_new_low(a, i)) == [0, 1, 4, 5, 6, 7]
  expect [0, 1, 2, 3, 4].filter(i => is_new_low(b, i)) == [0, 1]
  expect (best_position(a), count_since_best(a)) == (1, 6)
}

test "attempts are counted from 1, and since the best reading" {
  (errors, number, since_best): (Str, Int, Int) = each(
    ("", 1, 0),
    (second_attempt_run, 2, 1),
    (continued_run, 1, 0),
    ("5 new_attempt:1:4", 2, 0),
    ("5 new_attempt:1:4 new_attempt:1:4 continued:1:6 new_attempt:1:7", 4, 2),
  )
  expect (attempt_number(daily(errors)), attempts_since_best(daily(errors))) == (number, since_best)
}
