// The first screen lists the brigade's debriefs.
import ../../src/debriefs
import ./layout { Layout }

view HomeScreen() at "/" in Layout {
  live summaries = await Server.debriefs.list()

  <header>
    <h1>"Debriefs"</h1>
    <button on.click={Server.sign_out("/")}>"Sign out"</button>
  </header>
  if @summaries.is_empty() { <p class="empty">"No debriefs yet"</p> }
  <ul class="list">
    for summary in @summaries { <li>{summary.callout.title}</li> }
  </ul>
}
