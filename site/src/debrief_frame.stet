// What goes around each of a debrief's screens.
import locale
import ../../share/callout { Callout, Stage }
import ../../src/debriefs
import ./layout { Shell }
import ./setup_screen { Setup }

pub view DebriefFrame(id: Text, children: view()) at "/debriefs/{id}" in Shell {
  live overview = await Server.debriefs.one(id)
  live summary = @overview.summary

  <title>{@summary.callout.title}</title>
  <header>
    <hgroup><h1>{@summary.callout.title}</h1><p>{when_and_where(@summary.callout)}</p></hgroup>
    <StageBadge stage={@summary.stage}/>
  </header>
  children()
}

view DebriefScreen(id: Text) at "/debriefs/{id}" in DebriefFrame {
  live overview = await Server.debriefs.one(id)
  live summary = @overview.summary

  <Setup summary={@summary}/>
}

pub fn when_and_where(callout: Callout) -> Text {
  date = locale.date(callout.date)
  if callout.place.is_blank() { date } else { "{date} · {callout.place}" }
}

pub view StageBadge(stage: Stage) {
  <span class="badge" class.warning={stage is :open} class.success={stage is :closed}>
    {stage.label}
  </span>
}
