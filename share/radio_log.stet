// The times that closing makes final, as a facilitator is shown them.
import time
import ./events { Event }
import ./log_gaps { Logged, log_of }

pub data RadioLog { callout_date: time.Date, logged: List<Logged> }

// The earliest comes first, and times that start together stay as they're listed.
pub fn RadioLog.new(callout_date: time.Date, events: [Event]) -> RadioLog {
  claim result.shows(callout_date, events)
  claim every i in 1..result.logged.size {
    result.logged[i - 1].at.start <= result.logged[i].at.start
  }

  RadioLog { callout_date, logged: log_of(events).sorted_by(logged => logged.at.start) }
}

// It has this date, each of these events that has a time, with that time, and nothing else.
pub spec fn RadioLog.shows(self, callout_date: time.Date, events: [Event]) -> Bool {
  @callout_date == callout_date
    and (every event in events {
      if event.logged_at is some(at) {
        @logged.has(Logged { id: event.id, label: event.label, at })
      }
    })
    and every logged in @logged {
      events.has(Event { id: logged.id, label: logged.label, logged_at: logged.at })
    }
}
