// The things that happened at a callout, and the times that the radio log has for some of them.

// Merging takes work that grows with the fourth power of this, and nobody could put more in order.
pub const max_events = 40

// A callout may run past midnight, or for up to a week.
pub const max_days = 7

pub const too_late_to_add = "No event can be added while an account is in, since the timeline would show that only the later ones spoke of it."

const seconds_per_day = 24 * 60 * 60

pub type EventId = Int

pub type Label = Text
  where not it.is_blank() and it.char_count() <= 120, "Say what happened, in up to 120 characters."

// Days after the callout's date.
pub type Day = Int where 0 <= it < max_days, "Choose a day within a week of the callout."

// Seconds since the midnight that began the callout's date.
pub type LogTime = Int where 0 <= it < max_days * seconds_per_day

pub data Event { key id: EventId, label: Label, logged_at: LogTime? = none }

// The log says nothing about two events that have the same time, so their order is left to memory.
pub fn Event.is_logged_before(self, other: Event) -> Bool {
  @logged_at is some(first) and other.logged_at is some(second) and first < second
}

// Reads a 24-hour time as a log would have it, such as 2314, 23:14 or 23:14:05.
pub fn parse_time(day: Day, clock: Str) -> LogTime? {
  (hours, minutes, seconds) = match clock.trim().split(':').list() {
    [digits] if digits.size == 4 => {
      number = try digits.parse_digits(10)
      (number / 100, number % 100, 0)
    }
    [h, m] => (try two_digits(h.pad_start(2, '0')), try two_digits(m), 0)
    [h, m, s] => (try two_digits(h.pad_start(2, '0')), try two_digits(m), try two_digits(s))
    else => return none
  }

  if clock.trim().starts_with(":") or hours > 23 or minutes > 59 or seconds > 59 { return none }
  LogTime.of(day * seconds_per_day + hours * 3600 + minutes * 60 + seconds)
}

fn two_digits(text: Str) -> Int? {
  if text.size == 2 { Int(try text.parse_digits(10)) } else { none }
}

pub fn day_of(time: LogTime) -> Day { time / seconds_per_day }

// The seconds are left out if they're zero, since many logs have none.
pub fn clock_of(time: LogTime) -> Text {
  (hours, minutes, seconds) = (time / 3600 % 24, time / 60 % 60, time % 60)
  to_the_minute: Text = "{hours.zero_pad(2)}:{minutes.zero_pad(2)}"
  if seconds == 0 { to_the_minute } else { "{to_the_minute}:{seconds.zero_pad(2)}" }
}
