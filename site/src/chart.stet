// A run's chart. Its lines are an SVG that stretches to fit, and its dots and labels are placed
// over that, so that they keep their size on any screen.
import locale
import ../../share/readings { Restart }
import ../../share/verdict { Label }
import ./plot { Plot, Point }

pub view Chart(plot: Plot, label: Str, is_large: Bool = false) {
  live longest_label = plot.error_ticks.map(tick => tick.label.char_count()).max() else 0

  <div
    class="chart"
    role="img"
    aria-label={label}
    class.large={is_large}
    style.padding-left="{@longest_label + 1}ch"
  >
    <div class="plot">
      if plot.judged_x is some(x) { <div class="judged" style.left="{x - 2.5}%"></div> }
      for tick in plot.error_ticks {
        <div class="error-tick" style.top="{tick.at}%"><span>{tick.label}</span></div>
      }
      for tick in plot.step_ticks {
        <span class="step-tick" style.left="{tick.at}%">{tick.label}</span>
      }
      if plot.target_y is some(y) {
        <div class="target" style.top="{y}%"><span>"target"</span></div>
      }
      <Trace points={plot.points}/>
      for point in plot.points key point.reading.id {
        <Dot point={point}/>
      }
    </div>
  </div>
}

pub view Sparkline(plot: Plot, label: Label) {
  <div class="sparkline is-{label.name}">
    <Trace points={plot.points}/>
    for i, point in plot.points key point.reading.id {
      if plot.is_restarted and is_alone(plot.points, i) {
        <span class="dot new-low" style.left="{point.x}%" style.top="{point.y}%"></span>
      }
    }
  </div>
}

// An attempt that has one reading has no line to show it.
fn is_alone(points: [Point], i: Size) -> Bool {
  (i == 0 or points[i].reading.restart == :new_attempt)
    and (i + 1 == points.size or points[i + 1].reading.restart == :new_attempt)
}

view Trace(points: [Point]) {
  for point in points key point.reading.id {
    if point.reading.restart is some(restart) {
      <span
        class="restart {restart.name}"
        style.left="{point.x}%"
        data-tip="Restart: {restart.words}"
      ></span>
    }
  }
  <svg viewBox="0 0 100 100" preserveAspectRatio="none" aria-hidden="true">
    for i in 1..points.size {
      (from, to) = (points[i - 1], points[i])
      if to.reading.restart != :new_attempt { <line x1={from.x} y1={from.y} x2={to.x} y2={to.y}/> }
    }
  </svg>
}

pub view ChartKey(is_restarted: Bool) {
  <ul class="key">
    <li><i class="dot new-low"></i>"New low"</li>
    <li><i class="dot"></i>"No new low"</li>
    <li><i class="judged"></i>"Last three readings"</li>
    if is_restarted {
      for restart in Restart.all key restart {
        <li><i class="restart {restart.name}"></i>{restart.title}</li>
      }
    }
  </ul>
}

view Dot(point: Point) {
  live reading = point.reading
  live step = point.steps.name()

  <span
    class="dot"
    class.new-low={point.is_new_low}
    style.left="{point.x}%"
    style.top="{point.y}%"
    data-tip="{@reading.error.pretty()} at {@step}, {locale.date(@reading.day, :month_and_day)}"
  ></span>
}
