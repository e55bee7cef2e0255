// Finds log times that may be on the wrong day. Nothing can tell the right one, so a facilitator is
// asked about each long gap.
import time
import ./radio_log { Logged, RadioLog }

pub const max_quiet_hours = 12

// Two events that are neighbors in the log. It has all that the facilitator is shown, so confirming
// it doesn't count once a day or a time has changed.
pub data Gap { callout_date: time.Date, earlier: Logged, later: Logged }

// The gaps are in order of time.
pub fn find(log: RadioLog) -> List<Gap> {
  proved require log.is_earliest_first()
  claim has_every_gap(result, log)
  claim every gap in result { is_long_gap(gap.earlier, gap.later, log.logged) }

  RadioLog { callout_date, logged } = log
  var gaps = List<Gap>()
  for next in 1..logged.size {
    invariant every i in 1..next {
      logged[i].at.start - logged[i - 1].at.start <= max_quiet_hours * 60 * 60
        or gaps.has(Gap { callout_date, earlier: logged[i - 1], later: logged[i] })
    }

    (earlier, later) = (logged[next - 1], logged[next])
    if later.at.start - earlier.at.start > max_quiet_hours * 60 * 60 {
      gaps.push(Gap { callout_date, earlier, later })
    }
  }

  prove every earlier in logged {
    every later in logged {
      if is_long_gap(earlier, later, logged) { are_neighbors(earlier, later, logged) }
    }
  } by {
    sorting_makes_neighbors(earlier, later, logged)
  }

  gaps
}

// ## What counts as a gap

// Both are in the log, they start over 12 hours apart, and no other time starts between them.
spec fn is_long_gap(earlier: Logged, later: Logged, log: [Logged]) -> Bool {
  log.has(earlier)
    and log.has(later)
    and later.at.start - earlier.at.start > 12 * 60 * 60
    and every other in log { not (earlier.at.start < other.at.start < later.at.start) }
}

// Where several times start together, any of their events may be the one that's named.
pub spec fn has_every_gap(gaps: [Gap], log: RadioLog) -> Bool {
  every earlier in log.logged {
    every later in log.logged {
      if is_long_gap(earlier, later, log.logged) {
        any gap in gaps {
          gap.callout_date == log.callout_date
            and log.logged.has(gap.earlier)
            and log.logged.has(gap.later)
            and gap.earlier.at.start == earlier.at.start
            and gap.later.at.start == later.at.start
        }
      }
    }
  }
}

spec fn are_neighbors(earlier: Logged, later: Logged, log: [Logged]) -> Bool {
  any i in 1..log.size {
    log[i - 1].at.start == earlier.at.start and log[i].at.start == later.at.start
  }
}

proof fn sorting_makes_neighbors(earlier: Logged, later: Logged, log: [Logged]) {
  require every j in 0..log.size {
    every i in 0..j { log[i].at.start <= log[j].at.start }
  }

  require is_long_gap(earlier, later, log)
  claim are_neighbors(earlier, later, log)

  rest = log[..log.size - 1]
  if rest[rest.size - 1].at.start >= later.at.start {
    sorting_makes_neighbors(
      earlier,
      if rest.has(later) { later } else { rest[rest.size - 1] },
      rest,
    )
  }
}
