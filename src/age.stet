// How long ago something was said. The page only puts this into words, and never works out an age
// by its own clock, so that no two screens can disagree.
import time
import ./lab_time

pub data Age {
  since: Moment,
  days: Int,  // calendar days in Finland

  // For the first 24 hours. It's rounded down to the unit that's shown, so that it seldom changes.
  elapsed: time.Seconds?,
}

pub spec fn Age.is_true_to(self, since: Moment, now: Moment) -> Bool {
  passed = max(0s, now - since)
  @since == since
    and @days == time.days_between(lab_time.day_of(since), lab_time.day_of(now))
    and (@elapsed is not none) == (passed < 24h)
    and if @elapsed is some(shown) {
      shown == passed - passed % if passed < 1h { 1m } else { 1h }
    }
}

pub fn Age.new(since: Moment, now: Moment) -> Age {
  claim result.is_true_to(since, now)

  Age {
    since,
    days: time.days_between(lab_time.day_of(since), lab_time.day_of(now)),
    elapsed: rounded(now - since),
  }
}

fn rounded(passed: Duration) -> time.Seconds? {
  if passed >= 24h { return none }
  if passed < 0s { return 0s }  // The clock has been set back.
  passed.round_down(if passed < 1h { 1m } else { 1h })
}
