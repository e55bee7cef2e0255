// Explains the method with a worked example, since people only speak freely if they trust it.
import icons { Icon }
import ../../share/agenda { Item }
import ../../share/example
import ../../share/timeline
import ../../share/topics
import ./layout { Shell }
import ./story_view { StoryView }

view GuideScreen() at "/guide" in Shell {
  live merged = timeline.merge(example.listed, example.accounts)
  live items = agenda.in_order(topics.find(@merged).map(topic => Item { topic }))

  <title>"How it works"</title>
  <hgroup>
    <h1>"How it works"</h1>
    <p>"Memories drift toward whoever speaks first, so here nobody speaks first."</p>
  </hgroup>
  <div class="columns">
    <Point icon={icons.radio} title="A facilitator lists the events">
      "They add the times that the radio log has. No number of memories can overrule those."
    </Point>
    <Point icon={icons.lock_keyhole} title="You put them in order, alone">
      "Each pair in your order is a statement that one came before the other. Other members see only how many accounts are in."
    </Point>
    <Point icon={icons.merge} title="The best supported go first">
      "Every account counts once, whatever its author's rank. A statement is skipped if it contradicts those already accepted, and ties go by lot."
    </Point>
  </div>
  <p class="muted">
    "The timeline shows counts and no names. In a small crew, people may still guess who saw what, and a statement that every account makes tells what each of them said."
  </p>
  <section>
    <h2>"An example: six accounts of a shed fire"</h2>
    <div class="stack debrief">
      <StoryView merged={@merged} items={@items} date={example.date}/>
    </div>
  </section>
}

view Point(icon: icons.Drawing, title: Str, children: view()) {
  <div class="card stack point">
    <Icon name={icon}/>
    <hgroup><h2>{title}</h2><p>children()</p></hgroup>
  </div>
}
