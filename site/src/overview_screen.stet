// A debrief's first screen. While it's open, that shows how many accounts are in, and after that it
// has the timeline.
import ../../src/closing
import ../../src/debriefs { Overview, Summary }
import ../../src/lessons
import ../../src/meeting
import ./closing_card { ClosingCard }
import ./crew_views { CrewList }
import ./debrief_frame { DebriefFrame }
import ./lesson_list { LessonList, TiedLessons }
import ./reminder_card { ReminderCard }
import ./story_view { StoryView }
import ./topic_controls { TopicControls }

view OverviewScreen(id: Text) at "/debriefs/{id}" in DebriefFrame {
  live overview = await Server.debriefs.one(id)
  live merged = await Server.closing.timeline_of(id)
  live items = await Server.meeting.items(id)
  live noted = await Server.lessons.list(id)

  match @overview.summary.stage {
    :draft => <p class="empty">
      "This is still a draft." <a href="/debriefs/{id}/setup">"Go on setting it up"</a>
    </p>
    :open => <Collecting overview={@overview}/>
    :closed => if @merged is some(merged) {
      <StoryView merged={merged} items={@items} date={@overview.summary.callout.date}>
        view topic_end(item) {
          <TiedLessons tied={@noted.filter(lesson => lesson.event_id == item.topic.event.id)}/>
          <TopicControls id={id} item={item} may_facilitate={@overview.may_facilitate}/>
        }
      </StoryView>
      <LessonList
        id={id}
        noted={@noted}
        topics={@items.map(item => item.topic)}
        may_edit={@overview.may_facilitate}
      />
    }
  }
}

view Collecting(overview: Overview) {
  live summary = overview.summary

  <div class="with-sidebar">
    <div class="stack">
      <div class="card stack">
        <hgroup><h2>"Accounts"</h2><p>"Nobody is shown whose are in, or what they say."</p></hgroup>
        <Progress summary={@summary}/>
        match @summary.own_part {
          :not_on_crew => <p class="muted">
            "You aren't listed on this crew. You'll see the timeline once the debrief closes."
          </p>
          :not_handed_in => <a class="button primary" href="/debriefs/{@summary.id}/account">
            "Give your account"
          </a>
          :handed_in => <p class="status success">
            "Yours is in. Try not to compare notes until the debrief closes."
          </p>
        }
      </div>
      if overview.may_facilitate {
        <ReminderCard id={@summary.id}/>
        <ClosingCard summary={@summary}/>
      }
    </div>
    <div class="stack"><h2>"Crew"</h2><CrewList crew={overview.crew}/></div>
  </div>
}

pub view Progress(summary: Summary) {
  <label class="handed-in">
    "{summary.account_count} of {summary.crew_size} handed in"
    <progress value="{summary.account_count}" max="{summary.crew_size}"></progress>
  </label>
}
