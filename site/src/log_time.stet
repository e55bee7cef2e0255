// How a time from the radio log is shown.
import icons { Icon }
import locale
import time

pub fn day_name(callout_date: time.Date, day: Int) -> Text {
  locale.date(callout_date.plus_days(day) else callout_date, :month_and_day)
}

// The day is left out if it's the callout's own.
pub view LoggedAt(clock: Str, day: Int, callout_date: time.Date) {
  <span class="log-time" data-tip="From the radio log">
    <Icon name={icons.radio}/>
    {clock}
    if day > 0 { <small>" {day_name(callout_date, day)}"</small> }
  </span>
}
