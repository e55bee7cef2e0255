pub fn exactly(start: Second) -> LogTime { LogTime { start, is_exact: true } }

test "a time is read in each way that a log writes one" {
  start = 9 * 3600 + 5 * 60
  expect parse_time(0, each("0905", "9:05", "09:05")) == LogTime { start, is_exact: false }
  expect parse_time(0, " 09:05:00 ") == LogTime { start, is_exact: true }
  expect parse_time(1, "00:00:07") == LogTime { start: 86_407, is_exact: true }
}

test "what isn't a 24-hour time is refused" {
  expect parse_time(0, each("", "24:00", "2360", "9:5", ":30", "1:02:60", "-1:30", "9pm", "905"))
    is none
}

test "a time reads back as it's shown" (time: LogTime) {
  expect parse_time(day_of(time), clock_of(time)) == time
}

test "a time is read just if a clock could show it" (hours: u8, minutes: u8) {
  expect (parse_time(0, "{hours}:{minutes.zero_pad(2)}") is none) == (hours > 23 or minutes > 59)
}

test "the log orders two events only if it has times for them that don't overlap" {
  late = Event { id: 1, label: "Paged", logged_at: parse_time(0, "23:58") }
  after_midnight = Event { id: 2, label: "On scene", logged_at: parse_time(1, "00:06") }
  unlogged = Event { id: 3, label: "Water on" }
  expect late.is_logged_before(after_midnight) and not after_midnight.is_logged_before(late)
  expect not late.is_logged_before(late)
  within = Event { id: 4, label: "Mayday", logged_at: parse_time(0, each("23:58:00", "23:58:59")) }
  expect not late.is_logged_before(within) and not within.is_logged_before(late)
  expect not late.is_logged_before(unlogged) and not unlogged.is_logged_before(late)
}
