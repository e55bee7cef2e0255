// How a time from the radio log is shown, and a long gap between two.
import icons { Icon }
import locale
import time
import ../../share/events { LogTime, clock_of, day_of }
import ../../share/log_gaps { Gap, max_quiet_hours }
import ../../share/radio_log { Logged }

pub fn day_name(callout_date: time.Date, day: Int) -> Text {
  locale.date(callout_date.plus_days(day) else callout_date, :month_and_day)
}

pub fn day_and_time(at: LogTime, callout_date: time.Date) -> Text {
  "{day_name(callout_date, day_of(at))}, {clock_of(at)}"
}

// The day is left out if it's the callout's own.
pub view LoggedAt(clock: Str, day: Int, callout_date: time.Date) {
  <span class="log-time" data-tip="From the radio log">
    <Icon name={icons.radio}/>
    {clock}
    if day > 0 { <small>" {day_name(callout_date, day)}"</small> }
  </span>
}

pub view GapWarnings(gaps: List<Gap>) {
  for gap in gaps key gap.earlier.id {
    <p class="alert warning gap">
      <Icon name={icons.triangle_alert}/>
      <span class="label">"{describe(gap)} Is each on the right day?"</span>
    </p>
  }
}

pub fn describe(gap: Gap) -> Text {
  earlier = with_day_and_time(gap.earlier, gap.callout_date)
  later = with_day_and_time(gap.later, gap.callout_date)
  "The log has {earlier} more than {max_quiet_hours} hours before {later}, and nothing in between."
}

fn with_day_and_time(logged: Logged, callout_date: time.Date) -> Text {
  "“{logged.label}” ({day_and_time(logged.at, callout_date)})"
}
