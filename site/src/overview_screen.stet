// A debrief's first screen. While it's open, that shows how many accounts are in, and after that it
// has the timeline.
import calls { Seen }
import widgets/dialog
import ../../share/callout { min_accounts }
import ../../src/closing
import ../../src/debriefs { Overview, Summary }
import ../../src/event_list
import ../../src/lessons
import ../../src/meeting
import ./crew_views { CrewList }
import ./debrief_frame { DebriefFrame }
import ./lesson_list { LessonList, TiedLessons }
import ./log_time { GapWarnings }
import ./reminder_card { ReminderCard }
import ./story_view { StoryView }
import ./topic_controls { TopicControls }

view OverviewScreen(id: Text) at "/debriefs/{id}" in DebriefFrame {
  live overview = await Server.debriefs.one(id)
  live merged = await Server.closing.timeline_of(id)
  live items = await Server.meeting.items(id)
  live noted = await Server.lessons.list(id)

  match @overview.summary.stage {
    :draft => <p class="empty">
      "This is still a draft." <a href="/debriefs/{id}/setup">"Go on setting it up"</a>
    </p>
    :open => <Collecting overview={@overview}/>
    :closed => if @merged is some(merged) {
      <StoryView merged={merged} items={@items} date={@overview.summary.callout.date}>
        view topic_end(item) {
          <TiedLessons tied={@noted.filter(lesson => lesson.event_id == item.topic.event.id)}/>
          <TopicControls id={id} item={item} may_facilitate={@overview.may_facilitate}/>
        }
      </StoryView>
      <LessonList
        id={id}
        noted={@noted}
        topics={@items.map(item => item.topic)}
        may_edit={@overview.may_facilitate}
      />
    }
  }
}

view Collecting(overview: Overview) {
  live summary = overview.summary

  <div class="with-sidebar">
    <div class="stack">
      <div class="card stack">
        <hgroup><h2>"Accounts"</h2><p>"Nobody is shown whose are in, or what they say."</p></hgroup>
        <Progress summary={@summary}/>
        match @summary.own_part {
          :not_on_crew => <p class="muted">
            "You aren't listed on this crew. You'll see the timeline once the debrief closes."
          </p>
          :not_handed_in => <a class="button primary" href="/debriefs/{@summary.id}/account">
            "Give your account"
          </a>
          :handed_in => <p class="status success">
            "Yours is in. Try not to compare notes until the debrief closes."
          </p>
        }
      </div>
      if overview.may_facilitate {
        <ReminderCard id={@summary.id}/>
        <Closing summary={@summary}/>
      }
    </div>
    <div class="stack"><h2>"Crew"</h2><CrewList crew={overview.crew}/></div>
  </div>
}

pub view Progress(summary: Summary) {
  <label class="handed-in">
    "{summary.account_count} of {summary.crew_size} handed in"
    <progress value="{summary.account_count}" max="{summary.crew_size}"></progress>
  </label>
}

view Closing(summary: Summary) {
  // The screen can't await these, since a member would be refused.
  live log = Server.event_list.log(summary.id)
  live gaps = Server.event_list.gaps(summary.id)

  action close() {
    skip if running

    shown = @gaps else return
    for gap in shown {
      question = "Are these days and times right?"
      if not await dialog.confirm(question, log_time.describe(gap), accept: "They're right") {
        return
      }
    }

    count = summary.account_count
    times = @log else return
    detail = "The timeline will be made from {count} of {summary.crew_size} accounts. It can't be reopened."
    if await dialog.confirm("Close this debrief?", detail, accept: "Close it") {
      // allow(unchecked-edit): this is the count that the question showed.
      await Server.closing.close(summary.id, Seen.of(count), Seen.of(times), confirmed: shown)
    }
  }

  <div class="card stack">
    <hgroup>
      <h2>"Closing"</h2>
      <p>
        "Check the log times first, since closing is final. It takes at least {min_accounts} accounts, since fewer would show who said what."
      </p>
    </hgroup>
    <GapWarnings gaps={@gaps else []}/>
    <button
      class.primary={summary.own_part is not :not_handed_in}
      disabled={summary.account_count < min_accounts or @log is none or @gaps is none}
      on.click={close()}
    >
      "Close and merge"
    </button>
  </div>
}
