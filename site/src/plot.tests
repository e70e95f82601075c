import ../../share/samples { continued_run, daily, figure, second_attempt_run }

test "steps are spaced by their counts, and errors by their powers of ten" {
  var readings = daily("1e-2 1e-4 1e-3")
  readings[2].step = 400
  plot = Plot(readings, 0, figure("1e-5"))
  expect plot.points.map(it => (it.x, it.y, it.is_new_low))
    == [(5.0, 5.0, true), (35.0, 65.0, true), (95.0, 35.0, false)]
  expect plot.target_y == 95.0
  expect plot.error_ticks.map(it => it.label) == ["10⁻⁵", "10⁻⁴", "10⁻³", "10⁻²"]
  expect plot.error_ticks.map(it => it.at) == [95.0, 65.0, 35.0, 5.0]
}

test "a close-up fills the chart, and still knows the earlier lows" {
  plot = Plot(daily("1 3 2"), 1, none)
  expect plot.points.map(it => (it.y, it.is_new_low)) == [(5.0, false), (95.0, false)]
  expect plot.error_ticks.map(it => it.label) == ["2", "3"]
}

test "a restarted run is spaced and labeled by its totals" {
  plot = Plot(daily("100:5 200:4 continued:50:3 new_attempt:150:6"), 0, none)
  expect plot.points.map(it => (it.x, it.is_new_low))
    == [(5.0, true), (35.0, true), (50.0, true), (95.0, true)]
  expect plot.step_ticks.map(it => it.label) == ["100", "200", "250", "400"]
}

test "the last three are shaded once their attempt has a fourth" {
  (a, b) = (Plot(daily(second_attempt_run), 0, none), Plot(daily(continued_run), 0, none))
  expect a.judged_x == a.points[5].x and b.judged_x == b.points[2].x
  expect Plot(daily(each("1 2 3", "1 2 3 4 new_attempt:1:5 2:6 3:7")), 0, none).judged_x is none
}

test "one reading is drawn in the middle, and none draws nothing" {
  expect Plot(daily("5"), 0, none).points.map(it => (it.x, it.y)) == [(50.0, 50.0)]
  expect Plot([], 0, figure("1e-8")) == Plot {}
}

fn heights(errors: Str, least_span: F64) -> List<F64> {
  Plot(daily(errors), 0, none, least_span: least_span).points.map(it => it.y)
}

test "a run that's narrower than the least span is centered in it" {
  expect heights("2 1", 1.0) == [36.45, 63.55]  // A halving is 30.1% of a factor of ten.
  expect heights("3 3", 1.0) == [50.0, 50.0] and heights("3", 1.0) == [50.0]
  expect heights("10 1", 1.0) == [5.0, 95.0]
}

test "a least span flattens only the runs that are narrower than it" (a: Figure, b: Figure) {
  errors: Text = "{a} {b}"
  (drawn, span) = (heights(errors, 1.0), (a.value / b.value).log10().abs())
  expect ((drawn[0] - drawn[1]).abs() - 90.0 * min(span, 1.0)).abs() < 0.02
  expect (drawn[0] + drawn[1] - 100.0).abs() < 0.02
  if span >= 1.0 { expect drawn == heights(errors, 0.0) }
}

test "a long, steep run has only a few labels" {
  plot = Plot(daily("1e30 9 8 7 6 5 4 3 2 1 1e-30"), 0, none)
  expect plot.error_ticks.size == 8
  expect plot.step_ticks.map(it => it.label) == ["100", "300", "500", "700", "900", "1100"]
}

test "every point is on the chart, and a lower error is never drawn higher" (
  errors: List<Figure>,
  target: Figure?,
) {
  points = Plot(daily(errors.map(error => Text("{error}")).join(" ")), 0, target).points
  for point in points {
    expect 5.0 <= point.x <= 95.0 and 5.0 <= point.y <= 95.0
    expect points.all(
      other => other.reading.error.value >= point.reading.error.value or other.y >= point.y
    )
  }
}
