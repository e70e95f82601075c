import ../../share/figure { figure }
import ../../share/readings { daily }

test "steps are spaced by their counts, and errors by their powers of ten" {
  var readings = daily("1e-2 1e-4 1e-3")
  readings[2].step = 400
  plot = Plot(readings, 0, figure("1e-5"))
  expect plot.points.map(it => (it.x, it.y, it.is_new_low))
    == [(5.0, 5.0, true), (35.0, 65.0, true), (95.0, 35.0, false)]
  expect plot.target_y == 95.0
  expect plot.error_ticks.map(it => it.label) == ["10⁻⁵", "10⁻⁴", "10⁻³", "10⁻²"]
  expect plot.error_ticks.map(it => it.at) == [95.0, 65.0, 35.0, 5.0]
}

test "a close-up fills the chart, and still knows the earlier lows" {
  plot = Plot(daily("1 3 2"), 1, none)
  expect plot.points.map(it => (it.y, it.is_new_low)) == [(5.0, false), (95.0, false)]
  expect plot.error_ticks.map(it => it.label) == ["2", "3"]
}

test "one reading is drawn in the middle, and none draws nothing" {
  expect Plot(daily("5"), 0, none).points.map(it => (it.x, it.y)) == [(50.0, 50.0)]
  expect Plot([], 0, figure("1e-8")) == Plot {}
}

test "a long, steep run has only a few labels" {
  plot = Plot(daily("1e30 9 8 7 6 5 4 3 2 1 1e-30"), 0, none)
  expect plot.error_ticks.size == 8
  expect plot.step_ticks.map(it => it.label) == ["100", "300", "500", "700", "900", "1100"]
}

test "every point is on the chart, and a lower error is never drawn higher" (
  errors: List<Figure>,
  target: Figure?,
) {
  points = Plot(daily(errors.map(error => Text("{error}")).join(" ")), 0, target).points
  for point in points {
    expect 5.0 <= point.x <= 95.0 and 5.0 <= point.y <= 95.0
    expect points.all(
      other => other.reading.error.value >= point.reading.error.value or other.y >= point.y
    )
  }
}
