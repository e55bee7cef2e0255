// Finds log times that may be on the wrong day. Nothing can tell the right one, so a facilitator is
// asked about each long gap.
import time
import ./events { Event, EventId, Label, LogTime }

pub const max_quiet_hours = 12

// An event that the log has.
pub data Logged { id: EventId, label: Label, at: LogTime }

// Two events that are neighbors in the log. It has all that the facilitator is shown, so confirming
// it doesn't count once a day or a time has changed.
pub data Gap { callout_date: time.Date, earlier: Logged, later: Logged }

// The gaps are in order of time.
pub fn find(callout_date: time.Date, events: [Event]) -> List<Gap> {
  claim has_every_gap(result, callout_date, log_of(events))
  claim every gap in result { is_long_gap(gap.earlier, gap.later, log_of(events)) }

  log = log_of(events).sorted_by(logged => logged.at.start)
  var gaps = List<Gap>()
  for next in 1..log.size {
    invariant every i in 1..next {
      log[i].at.start - log[i - 1].at.start <= max_quiet_hours * 60 * 60
        or gaps.has(Gap { callout_date, earlier: log[i - 1], later: log[i] })
    }

    (earlier, later) = (log[next - 1], log[next])
    if later.at.start - earlier.at.start > max_quiet_hours * 60 * 60 {
      gaps.push(Gap { callout_date, earlier, later })
    }
  }

  prove every earlier in log_of(events) {
    every later in log_of(events) {
      if is_long_gap(earlier, later, log_of(events)) { are_neighbors(earlier, later, log) }
    }
  } by {
    sorting_makes_neighbors(earlier, later, log)
  }

  gaps
}

pub fn log_of(events: [Event]) -> List<Logged> {
  claim every event in events {
    if event.logged_at is some(at) { result.has(Logged { id: event.id, label: event.label, at }) }
  }

  claim every logged in result {
    events.has(Event { id: logged.id, label: logged.label, logged_at: logged.at })
  }

  events.filter_map(event => Logged { id: event.id, label: event.label, at: try event.logged_at })
}

// ## What counts as a gap

// Both are in the log, they start over 12 hours apart, and no other time starts between them.
spec fn is_long_gap(earlier: Logged, later: Logged, log: [Logged]) -> Bool {
  log.has(earlier)
    and log.has(later)
    and later.at.start - earlier.at.start > 12 * 60 * 60
    and every other in log { not (earlier.at.start < other.at.start < later.at.start) }
}

// Where several times start together, any of their events may be the one that's named.
pub spec fn has_every_gap(gaps: [Gap], callout_date: time.Date, log: [Logged]) -> Bool {
  every earlier in log {
    every later in log {
      if is_long_gap(earlier, later, log) {
        any gap in gaps {
          gap.callout_date == callout_date
            and log.has(gap.earlier)
            and log.has(gap.later)
            and gap.earlier.at.start == earlier.at.start
            and gap.later.at.start == later.at.start
        }
      }
    }
  }
}

spec fn are_neighbors(earlier: Logged, later: Logged, log: [Logged]) -> Bool {
  any i in 1..log.size {
    log[i - 1].at.start == earlier.at.start and log[i].at.start == later.at.start
  }
}

proof fn sorting_makes_neighbors(earlier: Logged, later: Logged, log: [Logged]) {
  require every j in 0..log.size {
    every i in 0..j { log[i].at.start <= log[j].at.start }
  }

  require is_long_gap(earlier, later, log)
  claim are_neighbors(earlier, later, log)

  rest = log[..log.size - 1]
  if rest[rest.size - 1].at.start >= later.at.start {
    sorting_makes_neighbors(
      earlier,
      if rest.has(later) { later } else { rest[rest.size - 1] },
      rest,
    )
  }
}
