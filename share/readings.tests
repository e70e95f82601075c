import ./figure { figure }

// Scenes begin on Monday 2027-03-01, which is day 0.
pub fn day(number: Int) -> time.Date {
  time.Date { year: 2027, month: 3, day: 1 }.plus_days(number) else panic("that's too far off")
}

// One reading a day for each of `errors`, such as "5 4 1e-3", at steps 100, 200 and so on.
pub fn daily(errors: Str, ending: Int = 0) -> List<Reading> {
  figures = errors.words().list().map(word => figure(word))
  List.filled_by(figures.size, i => Reading {
    id: "{i}",
    step: 100 * (i + 1),
    error: figures[i],
    day: day(ending - figures.size + 1 + i),
  })
}

test "the best reading is the first to reach the lowest error" {
  readings = daily("5 2 3 2 4")
  expect best(readings)?.step == 200 and count_since_best(readings) == 3
  expect [0, 1, 2, 3, 4].filter(i => is_new_low(readings, i)) == [0, 1]
  expect best([]) is none and count_since_best([]) == 0
}

test "readings can't be held with a step that doesn't rise, or a day that goes back" {
  var readings = daily("5 4 3")
  readings[2].day = day(-1)
  expect Readings.of(readings) is not none
  match each("same step", "lower step", "earlier day") {
    "same step" => readings[2].step = 200
    "lower step" => readings[1].step = 99
    else => readings[2].day = day(-2)
  }

  expect Readings.of(readings) is none
}
