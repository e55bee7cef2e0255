// What a member can do about a topic.
import icons { Icon }
import ../../share/agenda { Item }
import ../../src/meeting

pub view TopicControls(id: Text, item: Item) {
  live label = item.topic.event.label

  <div class="row screen-only">
    <button
      class="small"
      aria-label={if item.has_asked { "Take back my ask about {@label}" } else { "Ask to talk about {@label}" }}
      on.click={await Server.meeting.set_ask(id, item.topic.event.id, not item.has_asked)}
    >
      <Icon name={icons.hand}/>
      if item.has_asked { "Take back my ask" } else { "Ask to talk" }
    </button>
    if item.has_asked { <small class="muted">"Only you can see that you asked."</small> }
  </div>
}
