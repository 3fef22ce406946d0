// A warning is due whenever the time that's left falls to one of the plan's thresholds.
import ./accounts { Accounts, Limit }

// Returns the limits that passed a threshold when `charged` was charged, and what's left of each.
pub fn due(thresholds: [Duration], times: Accounts, charged: Duration) -> List<(Limit, Duration)> {
  if times.time_left() == 0s { return [] }
  countdowns(times).filter(((_, left)) => thresholds.any(at => left <= at < left + charged))
}

// Returns what's left of a limit, if it's one to mention and has passed a threshold since it began.
// `used` is all that has been charged against it.
pub fn missed(thresholds: [Duration], times: Accounts, limit: Limit, used: Duration) -> Duration? {
  due(thresholds, times, used).first_where(((passed, _)) => passed == limit)?.1
}

// Returns how much more may be charged before a warning or a deadline is due.
pub fn time_until_next(thresholds: [Duration], times: Accounts) -> Duration {
  claim 0s <= result <= times.time_left()

  var time = times.time_left()
  for (_, left) in countdowns(times) {
    for threshold in thresholds {
      if threshold < left { time = min(time, left - threshold) }
    }
  }

  time
}

// A limit that would only run out after another isn't mentioned, as that would promise time that
// isn't there. The idle limit doesn't hide the others, since any line puts it off.
fn countdowns(times: Accounts) -> List<(Limit, Duration)> {
  fixed = times.nearest_fixed_limit()
  nearest = times.nearest_limit()
  if nearest.0 is :idle { [nearest, fixed] } else { [fixed] }
}
