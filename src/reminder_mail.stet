// The mail that reminds one of the crew, and the receipt for whoever pressed. Each waits in a
// queue, which outlasts an outage or a restart.
import error
import json { Json }
import smtp
import zone
import server/backend { Tx }
import server/jobs { Job }
import server/mail
import server/members { Member }
import ../share/callout { Callout }
import ./mail_settings { Mailer }
import ./state { database, State }

// A reminder or a receipt, according to which queue it's in. `member_id` is whom it's for.
data QueuedMail { debrief_id: Text, member_id: Text, pressed_at: Moment }

QueuedMail is Json { is_saved = true }

// This is private, since what's waiting in it shows who hadn't handed in.
data Reminders {}

Reminders is jobs.Queue {
  name = "reminders"
  Value = QueuedMail
}

// A queue slows down while its mail fails. If receipts shared the one above, a late receipt could
// show that someone with a dead mailbox hadn't handed in.
data Receipts {}

Receipts is jobs.Queue {
  name = "receipts"
  Value = QueuedMail
}

// Someone whose invitation was withdrawn is no longer a member.
pub fn can_reach(member: Member?) -> Bool {
  member is some(found) and not found.disabled and not found.invited
}

pub fn queue_reminder(edit tx: Tx, debrief_id: Str, member_id: Str) {
  Reminders {}.add(edit tx, debrief_id, QueuedMail { debrief_id, member_id, pressed_at: tx.now })
}

pub fn queue_receipt(edit tx: Tx, debrief_id: Str, member_id: Str) {
  Receipts {}.add(edit tx, debrief_id, QueuedMail { debrief_id, member_id, pressed_at: tx.now })
}

// These two run until the server stops.
pub fn send_reminders() {
  mailer = mail_settings.mailer() catch _ { return }
  Reminders {}.run_calls(
    database,
    :one_peer,
    job => {
      link: Href = "{mailer.site_url}/debriefs/{job.value.debrief_id}/account"
      deliver(mailer, job, "Please give your account", callout => reminder_text(callout, link))
    },
    options: jobs.Options { give_up: :not_ever },
  )
}

pub fn send_receipts() {
  mailer = mail_settings.mailer() catch _ { return }
  Receipts {}.run(
    database,
    :one_peer,
    job => deliver(mailer, job, "You sent a reminder", receipt_text),
    (db, _, receipt, _) => stop_holding(edit db, receipt),
    options: jobs.Options { give_up: :not_ever },
  )
}

// If a later receipt has taken this one's place, that one is still held.
fn stop_holding(edit db: State, receipt: QueuedMail) {
  if db.held_receipts.get(receipt.debrief_id) == receipt.pressed_at {
    db.held_receipts.remove(receipt.debrief_id)
  }
}

// If this fails, it's called again later.
fn deliver(mailer: Mailer, job: Job<QueuedMail>, subject: Str, wording: fn(Callout) -> Text) {
  (callout, email) = still_due(job.value) else return
  address =
    smtp.Address.parse_international(email) else fail jobs.give_up(error.other("bad address"))
  message = smtp.Mail {
    sender: smtp.Mailbox { name: "", address: mailer.sender },
    to: [smtp.Mailbox { name: "", address }],
    subject: "{subject}: {on_one_line(callout.title)}",
    text: wording(callout),
  }

  // The debrief may close while a slow relay keeps this waiting. The key has a mailbox hide a
  // second copy, which is right even if the title was corrected in between.
  jobs.require_sent(
    mail.try_send_smtp_if(
      mailer.relay,
      job.idempotency_key,
      message,
      () => still_due(job.value) is not none,
    )
  )
}

// The callout and the member's address as they now stand, or none if the mail should be dropped.
fn still_due(queued: QueuedMail) -> (Callout, Text)? {
  // A later press's mail takes this one's place, or else an outage would end with both going at
  // once.
  if database.state().reminders.get(queued.debrief_id) != queued.pressed_at { return none }
  debrief = try database.state().debriefs.get(queued.debrief_id)
  member = try database.members().get(queued.member_id)
  if debrief.stage is :open and can_reach(member) { (debrief.callout, member.name) } else { none }
}

// A title may have a tab or a line break, but a mail with one in its subject can't be sent.
fn on_one_line(title: Str) -> Text {
  title.chars
    .map(letter => if letter < ' ' or letter == '\u{7f}' { " " } else { "{letter}" })
    .join("")
}

fn reminder_text(callout: Callout, link: Href) -> Text {
  """
    The debrief of this callout is waiting for your account:

    {on_one_line(callout.title)}
    {zone.format("%b %-d, %Y", callout.date.start_of_day())}

    Sign in here to give it, and hand it in while you still remember:

    {link}

    If you've handed it in since this reminder was sent, there's nothing more to do.

    """
}

fn receipt_text(callout: Callout) -> Text {
  """
    You pressed "Send a reminder" for the debrief of this callout:

    {on_one_line(callout.title)}

    This receipt shows that the site's mail is going out. It doesn't say whether anyone else's arrived.

    """
}
