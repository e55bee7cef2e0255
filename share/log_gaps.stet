// Finds log times that may be on the wrong day. Nothing can tell the right one, so a facilitator is
// asked about each long gap.
import time
import ./events { Event }

// Two events that are neighbors in the log. It has all that the facilitator is shown, so confirming
// it doesn't count once a day or a time has changed.
pub data Gap { callout_date: time.Date, earlier: Event, later: Event }

// ## What counts as a gap

// The two times start over 12 hours apart, and no other starts between them.
spec fn is_long_gap(earlier: Event, later: Event, events: [Event]) -> Bool {
  earlier.logged_at is some(first)
    and later.logged_at is some(second)
    and second.start - first.start > 12 * 60 * 60
    and every event in events {
      if event.logged_at is some(other) { not (first.start < other.start < second.start) }
    }
}

// Where several times start together, any of their events may be the one that's named.
pub spec fn has_every_gap(gaps: [Gap], callout_date: time.Date, events: [Event]) -> Bool {
  every earlier in events {
    every later in events {
      if is_long_gap(earlier, later, events) {
        any gap in gaps {
          gap.callout_date == callout_date
            and events.has(gap.earlier)
            and events.has(gap.later)
            and gap.earlier.logged_at?.start == earlier.logged_at?.start
            and gap.later.logged_at?.start == later.logged_at?.start
        }
      }
    }
  }
}
