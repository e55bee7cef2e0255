// The first screen lists the brigade's debriefs.
import ../../src/debriefs
import ./layout { Shell }

view HomeScreen() at "/" in Shell {
  live summaries = await Server.debriefs.list()

  <h1>"Debriefs"</h1>
  if @summaries.is_empty() { <p class="empty">"No debriefs yet"</p> }
  <ul class="list">
    for summary in @summaries { <li>{summary.callout.title}</li> }
  </ul>
}
