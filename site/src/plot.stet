// Where things go on a chart: totals across, and the error down a log scale. Every position is a
// percentage, from the left or from the top.
import ../../share/figure { Figure, power_of_ten }
import ../../share/readings { Reading, attempt_start, has_restart, is_new_low }
import ../../share/verdict { window }
import ./steps { Steps, with_steps }

pub data Point { x: F64, y: F64, reading: Reading, steps: Steps, is_new_low: Bool }
pub data Tick { at: F64, key label: Text }

pub data Plot {
  points: List<Point> = [],
  is_restarted: Bool = false,
  judged_x: F64? = none,  // Where the last three begin, if their attempt has others before them.
  target_y: F64? = none,
  error_ticks: List<Tick> = [],
  step_ticks: List<Tick> = [],
}

// The share of each edge that's left empty, so that no point is cut off.
const margin = 5.0

const most_error_ticks = 8
const least_step_tick_gap = 14.0

// Plots the readings from position `from` on, with room for `target` if there is one. The chart
// spans at least `least_span` powers of ten, and anything narrower is centered in it.
pub fn Plot.new(readings: [Reading], from: Size, target: Figure?, least_span: F64 = 0.0) -> Plot {
  if from >= readings.size { return Plot {} }

  var figures = readings[from..].map(reading => reading.error)
  if target is some(figure) { figures.push(figure) }
  figures.sort_with((a, b) => a.value < b.value)
  (lowest, highest) = (figures[0], figures[figures.size - 1])
  (top, bottom) = (highest.value.log10(), lowest.value.log10())
  spare = max(0.0, least_span - (top - bottom)) / 2.0
  down = Scale { first: top + spare, last: bottom - spare }
  paired = with_steps(readings)
  (first, last) = (paired[from].1, paired[readings.size - 1].1)
  across = Scale { first: F64(first.total), last: F64(last.total) }

  var points = List<Point>()
  for position in from..readings.size {
    (reading, steps) = paired[position]
    (x, y) = (across.place(F64(steps.total)), down.place(reading.error.value.log10()))
    points.push(Point { x, y, reading, steps, is_new_low: is_new_low(readings, position) })
  }

  attempt_size = readings.size - max(from, attempt_start(readings))
  Plot {
    is_restarted: has_restart(readings),
    judged_x: if attempt_size > window { some(points[points.size - window].x) } else { none },
    target_y: target.map(figure => down.place(figure.value.log10())),
    error_ticks: error_ticks(down, lowest, highest),
    step_ticks: step_ticks(points),
    points,
  }
}

data Scale { first: F64, last: F64 }

fn Scale.place(self, value: F64) -> F64 {
  if @first == @last { return 50.0 }
  (margin + (100.0 - 2.0 * margin) * (value - @first) / (@last - @first)).round_to(2)
}

// Labels the powers of ten, or just the two ends if the range is too narrow to hold two powers.
fn error_ticks(scale: Scale, lowest: Figure, highest: Figure) -> List<Tick> {
  top = scale.first.floor().to_int_clamped(-30, 30)
  bottom = scale.last.ceil().to_int_clamped(-30, 30)
  if top <= bottom {
    ends: List<Figure> = if lowest == highest { [lowest] } else { [lowest, highest] }
    return ends.map(end => Tick { at: scale.place(end.value.log10()), label: end.pretty() })
  }

  stride = (top - bottom + 1).ceil_div(most_error_ticks)
  var ticks = List<Tick>()
  for exponent in bottom..=top by stride {
    ticks.push(Tick { at: scale.place(F64(exponent)), label: power_of_ten(exponent) })
  }

  ticks
}

// Labels the readings' own totals, from the latest back, and skips any that would be crowded.
fn step_ticks(points: [Point]) -> List<Tick> {
  var ticks = List<Tick>()
  for point in reverse points {
    if ticks.last() is some(next) and next.at - point.x < least_step_tick_gap { continue }
    ticks.push(Tick { at: point.x, label: "{point.steps.total}" })
  }

  ticks.reversed()
}
