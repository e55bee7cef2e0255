// What a debrief is about, and how far it has got.
import time

// With fewer accounts than this, the timeline would show who said what.
pub const min_accounts = 3

pub const takes_an_admin = "While an account is in, it takes an admin to add to the crew."

// A form shows the message that follows each `where`.
pub type Title = Text
  where not it.is_blank() and it.char_count() <= 100, "Name the callout in up to 100 characters."

pub type Place = Text where it.char_count() <= 100, "Keep the place to 100 characters."

pub data Callout { title: Title, date: time.Date, place: Place }

pub table Stage | label: Str {
  draft         | "Draft"
  open          | "Open"
  closed        | "Closed"
}

pub type LessonText = Text
  where not it.is_blank() and it.char_count() <= 500, "Write a lesson of up to 500 characters."
