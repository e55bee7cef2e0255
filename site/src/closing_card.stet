// Where a facilitator closes a debrief, having been shown all that it makes final.
import calls { Seen }
import locale
import widgets/dialog
import ../../share/callout { min_accounts }
import ../../share/log_gaps { Gap }
import ../../share/radio_log { RadioLog }
import ../../src/closing
import ../../src/debriefs { Summary }
import ../../src/event_list
import ./log_time { GapWarnings, day_and_time }

// This is a copy, so that it doesn't change while it's being read.
data Question { summary: Summary, log: RadioLog, confirmed: List<Gap> }

pub view ClosingCard(summary: Summary) {
  // The screen can't await these, since a member would be refused.
  live log = Server.event_list.log(summary.id)
  live gaps = Server.event_list.gaps(summary.id)
  var question: Question? = none

  action ask() {
    skip if running

    confirmed = @gaps else return
    for gap in confirmed {
      title = "Are these days and times right?"
      if not await dialog.confirm(title, log_time.describe(gap), accept: "They're right") { return }
    }

    @question = Question { summary, log: @log else return, confirmed }
  }

  action close(asked: Question) {
    skip if running

    @question = none

    // allow(unchecked-edit): these are the count and the log that the question showed.
    await Server.closing.close(
      summary.id,
      Seen.of(asked.summary.account_count),
      Seen.of(asked.log),
      confirmed: asked.confirmed,
    )
  }

  <div class="card stack">
    <hgroup>
      <h2>"Closing"</h2>
      <p>
        "Check the log times first, since closing is final. It takes at least {min_accounts} accounts, since fewer would show who said what."
      </p>
    </hgroup>
    <GapWarnings gaps={@gaps else []}/>
    <button
      class.primary={summary.own_part is not :not_handed_in}
      disabled={summary.account_count < min_accounts or @log is none or @gaps is none}
      on.click={if not close.running { ask() }}
    >
      "Close and merge"
    </button>
  </div>
  if @question is some(question) {
    <QuestionDialog question={question} on.accept={close(question)} on.close={@question = none}/>
  }
}

view QuestionDialog(question: Question, on.accept, on.close) {
  Question { summary, log, .. } = question

  <dialog.AlertDialog aria-label="Close this debrief?" on.close={on.close()}>
    <div class="stack">
      // If a button had the focus, a long log would open at its end.
      <h2 tabindex="-1" autofocus>"Close this debrief?"</h2>
      <p>
        "The timeline will be made from {summary.account_count} of {summary.crew_size} accounts. It can't be reopened."
      </p>
      <p>
        "The callout was on {locale.date(log.callout_date)}. "
        if log.logged.is_empty() {
          "No event has a log time."
        } else {
          "No memory can overrule these log times:"
        }
      </p>
      <ol class="list">
        for logged in log.logged key logged.id {
          <li>
            <div class="label">{logged.label}</div>
            <span class="log-time">{day_and_time(logged.at, log.callout_date)}</span>
          </li>
        }
      </ol>
    </div>
    <footer>
      <button on.click={on.close()}>"Cancel"</button>
      <button class="primary" on.click={on.accept()}>"Close it"</button>
    </footer>
  </dialog.AlertDialog>
}
