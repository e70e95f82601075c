// How far along its run each reading is.
import ../../share/readings { Reading, has_restart, totals }

// `count` is the job's own, and `total` adds what was counted before each restart.
pub data Steps { count: Int, total: Int, has_run_restarted: Bool }

pub fn with_steps(readings: [Reading]) -> List<(Reading, Steps)> {
  (sums, has_run_restarted) = (totals(readings), has_restart(readings))
  List.filled_by(readings.size, i => {
    (readings[i], Steps { count: readings[i].step, total: sums[i], has_run_restarted })
  })
}

// Once a run has a restart, a count no longer says which reading is meant.
pub fn Steps.name(self) -> Text {
  if @has_run_restarted { "step {@count} (total {@total})" } else { "step {@count}" }
}
