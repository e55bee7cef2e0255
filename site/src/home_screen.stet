// The first screen lists the brigade's debriefs.
import fields
import icons { Icon }
import locale
import time
import extra/data_table { DataTable }
import ../../share/callout { Stage }
import ../../src/account
import ../../src/debriefs { Summary }
import ./callout_forms { NewDebriefDialog }
import ./debrief_frame { StageBadge, when_and_where }
import ./layout { Shell }
import ./overview_screen { Progress }

view HomeScreen() at "/" in Shell {
  live summaries = await Server.debriefs.list()
  live is_facilitator = await Server.account.is_facilitator()
  var is_creating = false

  <header>
    <hgroup>
      <h1>"Debriefs"</h1><p>"Separate memories of each callout, merged into one timeline."</p>
    </hgroup>
    if @is_facilitator {
      <button class="primary" on.click={@is_creating = true}>
        <Icon name={icons.plus}/>"New debrief"
      </button>
    }
  </header>
  if @summaries.is_empty() {
    <div class="empty">
      <Icon name={icons.flame}/>
      <h2>"No debriefs yet"</h2>
      <p>
        "After a callout, a facilitator lists what happened and asks the crew for their accounts."
      </p>
      <a href="/guide">"See an example"</a>
    </div>
  } else {
    for summary in @summaries if summary.stage is :open and summary.own_part is :not_handed_in {
      <AccountPrompt summary={summary}/>
    }
    <DebriefTable summaries={@summaries}/>
  }
  if @is_creating { <NewDebriefDialog on.close={@is_creating = false}/> }
}

view AccountPrompt(summary: Summary) {
  <div class="card account-prompt">
    <hgroup><h2>{summary.callout.title}</h2><p>{when_and_where(summary.callout)}</p></hgroup>
    <Progress summary={summary}/>
    <a class="button primary" href="/debriefs/{summary.id}/account">"Give your account"</a>
  </div>
}

data Row {
  id: Text,
  title: Text,
  date: time.Date,
  place: Text,
  stage: Stage,
  account_count: Int,
  crew_size: Int,
  agenda: Text,
}

Row is fields.Fields

fn Row.new(summary: Summary) -> Row {
  Summary { id, callout, stage, account_count, crew_size, .. } = summary
  Row {
    id,
    title: callout.title,
    date: callout.date,
    place: callout.place,
    stage,
    account_count,
    crew_size,
    agenda: summary.headway.map(it => it.label()) else "",
  }
}

fn Row.address(self) -> Href {
  if @stage is :draft { "/debriefs/{@id}/setup" } else { "/debriefs/{@id}" }
}

view DebriefTable(summaries: List<Summary>) {
  live columns = [
    data_table.column("title", "Callout", cell_class: "wrap"),
    data_table.column("date", "Date"),
    data_table.column("place", "Place", cell_class: "wrap"),
    data_table.column("stage", "Stage", filter: true),
    data_table.column("account_count", "Accounts"),
    data_table.column("agenda", "Agenda", sortable: false),
  ]
  live table = data_table.table(
    summaries.map(summary => Row(summary)),
    row => row.id,
    @columns,
    default_sort: "-date",
  )

  <DataTable table={@table} label="Debriefs">
    view cell(row, field) {
      match field {
        "title" => <a class="row-link" href={row.address()}>{row.title}</a>
        "date" => "{locale.date(row.date)}"
        "stage" => <StageBadge stage={row.stage}/>
        "account_count" => if row.stage is not :draft { "{row.account_count} of {row.crew_size}" }
        else => "{@table.cell_text(row, field)}"
      }
    }
  </DataTable>
}
