// How long ago something was said. The page only puts this into words, and never works out an age
// by its own clock, so that no two screens can disagree.
import time
import ./lab_time

pub data Age {
  since: Moment,
  days: Int,  // calendar days in Finland

  // For the first 24 hours. It's rounded down to the unit that's shown, so that it seldom changes.
  elapsed: time.Seconds?,
}

pub spec fn Age.is_true_to(self, since: Moment, now: Moment) -> Bool {
  @since == since
    and @days == time.days_between(lab_time.day_of(since), lab_time.day_of(now))
    and (@elapsed is not none) == (now - since < 24h)
    and if @elapsed is some(shown) and since <= now {
      shown <= now - since and now - since - shown < if now - since < 1h { 1m } else { 1h }
    }
}

pub fn Age.new(since: Moment, now: Moment) -> Age {
  claim result.is_true_to(since, now)

  Age {
    since,
    days: time.days_between(lab_time.day_of(since), lab_time.day_of(now)),
    elapsed: rounded(now - since),
  }
}

fn rounded(passed: Duration) -> time.Seconds? {
  if passed >= 24h { return none }
  if passed < 0s { return 0s }  // The clock has been set back.
  if passed < 1h { 1m * (passed / 1m) } else { 1h * (passed / 1h) }
}
