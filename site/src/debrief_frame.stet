// What goes around each of a debrief's screens.
import icons { Icon }
import locale
import router
import widgets/tabs
import ../../share/callout { Callout, Stage }
import ../../src/debriefs { Overview, Summary }
import ./layout { Shell }

table Tab  | label: Str {
  overview | "Overview"
  account  | "Your account"
  setup    | "Setup"
}

fn tabs_for(overview: Overview) -> List<Tab> {
  var shown = List<Tab>()
  Summary { stage, own_part, .. } = overview.summary
  if stage is not :draft { shown.push(:overview) }
  if stage is not :draft and own_part is not :not_on_crew { shown.push(:account) }
  if stage is not :closed and overview.may_facilitate { shown.push(:setup) }
  shown
}

fn Tab.address(self, id: Str) -> Href {
  match self {
    :overview => "/debriefs/{id}"
    :account => "/debriefs/{id}/account"
    :setup => "/debriefs/{id}/setup"
  }
}

pub view DebriefFrame(id: Text, children: view()) at "/debriefs/{id}" in Shell {
  live overview = await Server.debriefs.one(id)
  live callout = @overview.summary.callout
  live shown = tabs_for(@overview)
  live current =
    Tab.from_name(router.segments().get(2) else "") else (@shown.first() else :overview)

  <title>{@callout.title}</title>
  <header>
    <hgroup><h1>{@callout.title}</h1><p>{when_and_where(@callout)}</p></hgroup>
    <StageBadge stage={@overview.summary.stage}/>
    if @overview.summary.stage is :closed and @current is :overview {
      <button class="ghost wide-only screen-only" on.click={Window.print()}>
        <Icon name={icons.printer}/>"Print"
      </button>
    }
  </header>
  <tabs.Tabs
    id="debrief"
    aria-label="This debrief"
    items={@shown}
    selected={@current}
    on.select={router.push(value.address(id))}
  >
    view label(tab) {
      if tab is :overview and @overview.summary.stage is :closed { "Timeline" } else { {tab.label} }
    }
  </tabs.Tabs>
  <tabs.Panel id="debrief" class="stack debrief">children()</tabs.Panel>
}

pub fn when_and_where(callout: Callout) -> Text {
  date = locale.date(callout.date)
  if callout.place.is_blank() { date } else { "{date} · {callout.place}" }
}

pub view StageBadge(stage: Stage) {
  <span class="badge" class.warning={stage is :open} class.success={stage is :closed}>
    {stage.label}
  </span>
}
