// A closed debrief's timeline, beside its agenda, which has the statements that were rejected.
import icons { Icon }
import time
import ../../share/agenda { Headway, Item }
import ../../share/story { Dispute, Story }
import ../../share/timeline { Timeline }
import ./timeline_view { TimelineView }
import ./topic_card { TopicCard }

// `topic_end` is drawn at the end of each topic.
pub view StoryView(
  merged: Timeline,
  items: List<Item>,
  date: time.Date,
  topic_end: view(Item) = view(_) {},
) {
  live story = Story(merged)
  var picked: Int? = none
  var traced: Dispute? = none
  live shown_count = @story.disputes.count(dispute => dispute.fits(@picked))

  <Totals merged={merged}/>
  <div class="story">
    <div class="stack order">
      <hgroup>
        <h2>"The merged order"</h2>
        <p>
          "Each arc is a rejected statement."
          <span class="screen-only">" Pick an event to see just its own."</span>
        </p>
      </hgroup>
      <TimelineView
        stops={@story.stops}
        disputes={@story.disputes}
        items={items}
        traced={@traced}
        date={date}
        picked={edit @picked}
      />
      if not @story.unplaced.is_empty() {
        <hgroup><h3>"Not placed"</h3><p>"Nothing ties these to any other event."</p></hgroup>
        <ul class="list unplaced">
          for event in @story.unplaced {
            <li><timeline_view.EventName happening={event} date={date}/></li>
          }
        </ul>
      }
    </div>
    <div class="stack">
      <hgroup>
        <h2>
          "The agenda "
          <span class="badge headway">{Headway(items.map(item => item.standing)).label()}</span>
        </h2>
        <p>
          "These are the moments where memories differ. Rejected doesn't mean wrong."
          <span class="screen-only">
            " Asking to talk moves one up, and nobody is shown who asked."
          </span>
        </p>
      </hgroup>
      if @picked is some(number) {
        <p class="row screen-only" role="status">
          <span>"Showing {@shown_count} of {@story.disputes.size}, about event {number}."</span>
          <button class="link" on.click={@picked = none}>"Show all"</button>
        </p>
      }
      if @story.disputes.is_empty() {
        <p class="empty">
          <Icon name={icons.check_check}/>"No account contradicts another, or the radio log."
        </p>
      }
      for item in items key item.topic.event.id {
        <TopicCard
          item={item}
          disputes={@story.disputes.filter(dispute => item.topic.statements.has(dispute.index))}
          date={date}
          picked={@picked}
          traced={edit @traced}
        >
          topic_end(item)
        </TopicCard>
      }
    </div>
  </div>
}

view Totals(merged: Timeline) {
  <dl class="stats">
    <div><dt>"Accounts merged"</dt><dd>"{merged.account_count}"</dd></div>
    <div>
      <dt>"Times from the log"</dt>
      <dd>"{merged.events.count(event => event.logged_at is not none)}"</dd>
    </div>
    <div><dt>"Statements accepted"</dt><dd>"{merged.accepted.size}"</dd></div>
    <div><dt>"Statements rejected"</dt><dd>"{merged.rejected.size}"</dd></div>
  </dl>
}
