// A debrief's first screen.
import ../../src/debriefs
import ./crew_views { CrewList }
import ./debrief_frame { DebriefFrame }

view OverviewScreen(id: Text) at "/debriefs/{id}" in DebriefFrame {
  live overview = await Server.debriefs.one(id)

  <section class="stack"><h2>"Crew"</h2><CrewList crew={@overview.crew}/></section>
}
