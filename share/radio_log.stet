// A debrief's radio log: the times that closing makes final, as a facilitator is shown them.
import time
import ./events { Event, EventId, Label, LogTime }

// An event that the log has.
pub data Logged { id: EventId, label: Label, at: LogTime }

pub data RadioLog { callout_date: time.Date, logged: List<Logged> }

// Times that start together stay as they're listed.
pub fn RadioLog.new(callout_date: time.Date, events: [Event]) -> RadioLog {
  claim result.shows(callout_date, events)
  claim result.is_earliest_first()

  logged =
    events.filter_map(event => Logged { id: event.id, label: event.label, at: try event.logged_at })
  RadioLog { callout_date, logged: logged.sorted_by(it => it.at.start) }
}

// It has this date, each of these events that has a time, with that time, and nothing else.
pub spec fn RadioLog.shows(self, callout_date: time.Date, events: [Event]) -> Bool {
  @callout_date == callout_date
    and (every event in events {
      if event.logged_at is some(at) {
        @logged.has(Logged { id: event.id, label: event.label, at })
      }
    })
    and every logged in @logged {
      events.has(Event { id: logged.id, label: logged.label, logged_at: logged.at })
    }
}

// This isn't a rule of the type, since a caller may say that they saw any log at all.
pub spec fn RadioLog.is_earliest_first(self) -> Bool {
  every j in 0..@logged.size {
    every i in 0..j { @logged[i].at.start <= @logged[j].at.start }
  }
}
