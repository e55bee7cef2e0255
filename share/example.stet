// A made-up callout, which the guide puts through the real merge.
import time
import ./events { Event, parse_time }
import ./recollection { Recollection }

pub const date = time.Date { year: 2026, month: 11, day: 14 }

pub const listed: List<Event> = [
  Event { id: 1, label: "Tanker 1 arrives", logged_at: parse_time(0, "21:52") },
  Event { id: 2, label: "Owner warns of gas cylinders" },
  Event { id: 3, label: "Power isolated at the meter box" },
  Event { id: 4, label: "First water on the fire" },
  Event { id: 5, label: "Crew enters by the side door" },
  Event { id: 6, label: "Second tanker requested", logged_at: parse_time(0, "22:03") },
  Event { id: 7, label: "Order to withdraw", logged_at: parse_time(0, "22:09") },
  Event { id: 8, label: "Roof falls in" },
]

pub const accounts: List<Recollection> = [
  Recollection { sequences: [[1, 2, 3, 4, 5, 6, 7, 8]] },
  Recollection { sequences: [[1, 3, 4, 5, 7, 8]] },
  Recollection { sequences: [[1, 4, 3, 5], [7, 8]] },
  Recollection { sequences: [[2, 3, 4], [7, 6]] },
  Recollection { sequences: [[1, 2, 4, 3], [5, 6]] },
  Recollection { sequences: [[1, 5, 2, 8]] },
]
