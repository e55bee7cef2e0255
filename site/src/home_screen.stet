// The first screen lists the brigade's debriefs.
import fields
import icons { Icon }
import time
import extra/data_table { DataTable }
import ../../share/callout { Stage }
import ../../src/account
import ../../src/debriefs { Summary }
import ./callout_forms { NewDebriefDialog }
import ./debrief_frame { StageBadge }
import ./layout { Shell }

view HomeScreen() at "/" in Shell {
  live summaries = await Server.debriefs.list()
  live is_facilitator = await Server.account.is_facilitator()
  var is_creating = false

  <header>
    <hgroup>
      <h1>"Debriefs"</h1><p>"Separate memories of each callout, merged into one timeline."</p>
    </hgroup>
    if @is_facilitator {
      <button class="primary" on.click={@is_creating = true}>
        <Icon name={icons.plus}/>"New debrief"
      </button>
    }
  </header>
  if @summaries.is_empty() {
    <div class="empty">
      <Icon name={icons.flame}/>
      <h2>"No debriefs yet"</h2>
      <p>
        "After a callout, a facilitator lists what happened and asks the crew for their accounts."
      </p>
    </div>
  } else {
    <DebriefTable summaries={@summaries}/>
  }
  if @is_creating { <NewDebriefDialog on.close={@is_creating = false}/> }
}

data Row { id: Text, title: Text, date: time.Date, place: Text, stage: Stage }

Row is fields.Fields

fn Row.new(summary: Summary) -> Row {
  Summary { id, callout, stage, .. } = summary
  Row { id, title: callout.title, date: callout.date, place: callout.place, stage }
}

fn Row.address(self) -> Href {
  if @stage is :draft { "/debriefs/{@id}/setup" } else { "/debriefs/{@id}" }
}

view DebriefTable(summaries: List<Summary>) {
  live columns = [
    data_table.column("title", "Callout", cell_class: "wrap"),
    data_table.column("date", "Date"),
    data_table.column("place", "Place", cell_class: "wrap"),
    data_table.column("stage", "Stage", filter: true),
  ]
  live table = data_table.table(
    summaries.map(summary => Row(summary)),
    row => row.id,
    @columns,
    default_sort: "-date",
  )

  <DataTable table={@table} label="Debriefs">
    view cell(row, field) {
      match field {
        "title" => <a class="row-link" href={row.address()}>{row.title}</a>
        "stage" => <StageBadge stage={row.stage}/>
        else => "{@table.cell_text(row, field)}"
      }
    }
  </DataTable>
}
