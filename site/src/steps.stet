// Once a run has a restart, a count no longer says which reading is meant.
pub fn step_name(step: Int, total: Int, is_restarted: Bool) -> Text {
  if is_restarted { "step {step} (total {total})" } else { "step {step}" }
}
