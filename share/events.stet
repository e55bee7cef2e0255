// The things that happened at a callout, and the times that the radio log has for some of them.
import bytes { Bytes }

// Merging takes work that grows with the fourth power of this, and nobody could put more in order.
pub const max_events = 40

// A callout may run past midnight, or for up to a week.
pub const max_days = 7

pub const too_late_to_add = "No event can be added while an account is in, since the timeline would show that only the later ones spoke of it."

const seconds_per_day = 24 * 60 * 60

pub type EventId = Int

pub type Label = Text
  where not it.is_blank() and it.char_count() <= 120, "Say what happened, in up to 120 characters."

// Days after the callout's date.
pub type Day = Int where 0 <= it < max_days, "Choose a day within a week of the callout."

// Seconds since the midnight that began the callout's date.
pub type Second = Int where 0 <= it < max_days * seconds_per_day

// A time is exact if it was typed with seconds. Otherwise it stands for its whole minute.
pub data LogTime { start: Second, is_exact: Bool } where is_exact or start % 60 == 0

pub LogTime is Bytes {
  version = 2

  // The first version didn't record whether :00 was typed.
  fn upgrade(take old: Second) -> LogTime { LogTime { start: old, is_exact: old % 60 != 0 } }
}

fn LogTime.last_second(self) -> Int {
  if @is_exact { @start } else { @start + 59 }
}

pub data Event { key id: EventId, label: Label, logged_at: LogTime? = none }

// The log says nothing about two events whose times overlap, so their order is left to memory.
pub fn Event.is_logged_before(self, other: Event) -> Bool {
  @logged_at is some(first)
    and other.logged_at is some(second)
    and first.last_second() < second.start
}

// Reads a 24-hour time as a log would have it, such as 2314, 23:14 or 23:14:05.
pub fn parse_time(day: Day, clock: Str) -> LogTime? {
  parts = clock.trim().split(':').list()
  (hours, minutes, seconds) = match parts {
    [digits] if digits.size == 4 => {
      number = try digits.parse_digits(10)
      (number / 100, number % 100, 0)
    }
    [h, m] => (try two_digits(h.pad_start(2, '0')), try two_digits(m), 0)
    [h, m, s] => (try two_digits(h.pad_start(2, '0')), try two_digits(m), try two_digits(s))
    else => return none
  }

  if clock.trim().starts_with(":") or hours > 23 or minutes > 59 or seconds > 59 { return none }
  start = try Second.of(day * seconds_per_day + hours * 3600 + minutes * 60 + seconds)
  LogTime { start, is_exact: parts.size == 3 }
}

fn two_digits(text: Str) -> Int? {
  if text.size == 2 { Int(try text.parse_digits(10)) } else { none }
}

pub fn day_of(time: LogTime) -> Day { time.start / seconds_per_day }

pub fn clock_of(time: LogTime) -> Text {
  (hours, minutes, seconds) = (time.start / 3600 % 24, time.start / 60 % 60, time.start % 60)
  to_the_minute: Text = "{hours.zero_pad(2)}:{minutes.zero_pad(2)}"
  if time.is_exact { "{to_the_minute}:{seconds.zero_pad(2)}" } else { to_the_minute }
}

// ## What the log settles

// The claims about a timeline use this, and not the code above.
pub spec fn is_all_before(first: LogTime, second: LogTime) -> Bool {
  if first.is_exact { first.start < second.start } else { first.start / 60 < second.start / 60 }
}

spec fn could_mean(time: LogTime, instant: Second) -> Bool {
  if time.is_exact { instant == time.start } else { instant / 60 == time.start / 60 }
}

// One time is all before another just if that's so whichever seconds they could mean.
pub proof fn all_of_a_time_counts(first: LogTime, second: LogTime) {
  claim is_all_before(first, second) == every one: Second {
    every other: Second {
      if could_mean(first, one) and could_mean(second, other) { one < other }
    }
  }
}
