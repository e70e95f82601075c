// A run's chart. Its lines are an SVG that stretches to fit, and its dots and labels are placed
// over that, so that they keep their size on any screen.
import locale
import ../../share/verdict { Label, window }
import ./plot { Plot, Point }

pub view Chart(plot: Plot, label: Str, is_large: Bool = false) {
  live longest_label = plot.error_ticks.map(tick => tick.label.char_count()).max() else 0

  <div
    class="chart"
    role="img"
    aria-label={label}
    class.large={is_large}
    style.padding-left="{@longest_label + 1}ch"
  >
    <div class="plot">
      if plot.points.size > window {
        <div class="judged" style.left="{plot.points[plot.points.size - window].x - 2.5}%"></div>
      }
      for tick in plot.error_ticks {
        <div class="error-tick" style.top="{tick.at}%"><span>{tick.label}</span></div>
      }
      for tick in plot.step_ticks {
        <span class="step-tick" style.left="{tick.at}%">{tick.label}</span>
      }
      if plot.target_y is some(y) {
        <div class="target" style.top="{y}%"><span>"target"</span></div>
      }
      <Trace points={plot.points}/>
      for point in plot.points key point.reading.id { <Dot point={point}/> }
    </div>
  </div>
}

pub view Sparkline(plot: Plot, label: Label) {
  <div class="sparkline is-{label.name}"><Trace points={plot.points}/></div>
}

view Trace(points: [Point]) {
  <svg viewBox="0 0 100 100" preserveAspectRatio="none" aria-hidden="true">
    for i in 1..points.size {
      (from, to) = (points[i - 1], points[i])
      <line x1={from.x} y1={from.y} x2={to.x} y2={to.y}/>
    }
  </svg>
}

pub view ChartKey() {
  <ul class="key">
    <li><i class="dot new-low"></i>"New low"</li>
    <li><i class="dot"></i>"No new low"</li>
    <li><i class="judged"></i>"Last three readings"</li>
  </ul>
}

view Dot(point: Point) {
  live reading = point.reading

  <span
    class="dot"
    class.new-low={point.is_new_low}
    style.left="{point.x}%"
    style.top="{point.y}%"
    data-tip="{@reading.error.pretty()} at step {@reading.step}, {locale.date(@reading.day, :month_and_day)}"
  ></span>
}
