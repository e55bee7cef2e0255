// Where a facilitator reminds the crew of an open debrief.
import icons { Icon }
import locale
import widgets/relative_time { RelativeTime }
import ../../src/reminding

pub view ReminderCard(id: Text) {
  // The screen can't await these, since a member would be refused.
  live last_sent = Server.reminding.last_sent(id)
  live is_mail_stuck = Server.reminding.is_mail_stuck(id)
  var is_on_its_way = false
  var out_of_reach: List<Text> = []

  // A press that's refused leaves the names, since it may be a day before they're given again.
  fn send() {
    @is_on_its_way = false
    @out_of_reach = await Server.reminding.send(id)
    @is_on_its_way = true
  }

  <div class="card stack reminder-card">
    <hgroup>
      <h2>"Reminder"</h2>
      <p>"Mail each of the crew who hasn't handed in, at most once in 24 hours."</p>
    </hgroup>
    if @last_sent is some(some(at)) {
      <p class="muted">"Last sent: " <RelativeTime at={at} is_past={true}/></p>
    }
    if @is_mail_stuck == true {
      <p class="alert danger" role="status">"Mail isn't going out. Tell an admin."</p>
    } else if @is_on_its_way {
      <p class="status success" role="status">"The reminder is on its way."</p>
    }
    if not @out_of_reach.is_empty() {
      <p class="alert warning label" role="status">
        "It can't reach {locale.list(@out_of_reach)}, whether or not they've handed in. Ask an admin to sort that out."
      </p>
    }
    <button on.click={await send()}><Icon name={icons.mail}/>"Send a reminder"</button>
  </div>
}
