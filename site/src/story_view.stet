// A closed debrief's timeline, beside the statements that were rejected.
import icons { Icon }
import time
import ../../share/story { Dispute, Story }
import ../../share/timeline { Timeline }
import ./dispute_card { DisputeCard }
import ./timeline_view { TimelineView }

pub view StoryView(merged: Timeline, date: time.Date) {
  live story = Story(merged)
  var picked: Int? = none
  var traced: Dispute? = none
  live shown =
    @story.disputes.filter(dispute => @picked is not some(number) or dispute.is_about(number))

  <Totals merged={merged}/>
  <div class="story">
    <div class="stack order">
      <hgroup>
        <h2>"The merged order"</h2>
        <p>"Each arc is a rejected statement. Pick an event to see just its own."</p>
      </hgroup>
      <TimelineView
        stops={@story.stops}
        disputes={@shown}
        traced={@traced}
        date={date}
        picked={edit @picked}
      />
      if not @story.unplaced.is_empty() {
        <hgroup><h3>"Not placed"</h3><p>"Nothing ties these to any other event."</p></hgroup>
        <ul class="list unplaced">
          for event in @story.unplaced {
            <li><timeline_view.EventName happening={event} date={date}/></li>
          }
        </ul>
      }
    </div>
    <div class="stack">
      <hgroup>
        <h2>"Where memories differ"</h2>
        <p>"Rejected doesn't mean wrong. These are the moments to talk through."</p>
      </hgroup>
      if @picked is some(number) {
        <p class="row" role="status">
          <span>"Showing {@shown.size} of {@story.disputes.size}, about event {number}."</span>
          <button class="link" on.click={@picked = none}>"Show all"</button>
        </p>
      }
      if @story.disputes.is_empty() {
        <p class="empty">
          <Icon name={icons.check_check}/>"No account contradicts another, or the radio log."
        </p>
      }
      for dispute in @shown {
        <DisputeCard
          dispute={dispute}
          date={date}
          on.pointerenter={@traced = dispute}
          on.pointerleave={@traced = none}
          on.focus={@traced = dispute}
          on.blur={@traced = none}
        />
      }
    </div>
  </div>
}

view Totals(merged: Timeline) {
  <dl class="stats">
    <div><dt>"Accounts merged"</dt><dd>"{merged.account_count}"</dd></div>
    <div>
      <dt>"Times from the log"</dt>
      <dd>"{merged.events.count(event => event.logged_at is not none)}"</dd>
    </div>
    <div><dt>"Statements accepted"</dt><dd>"{merged.accepted.size}"</dd></div>
    <div><dt>"Statements rejected"</dt><dd>"{merged.rejected.size}"</dd></div>
  </dl>
}
