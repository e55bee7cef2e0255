// Showing and choosing the members who attended a callout.
import avatar { Avatar }
import text_search
import widgets/combobox { MultiSelect, Option }
import widgets/dialog
import ../../src/crew { Member }
import ../../src/debriefs { Overview }

pub view CrewList(crew: List<Member>) {
  <ul class="list crew">
    for member in crew {
      <li>
        <Avatar name={member.name}/>
        <div>{member.name}</div>
        <small class="muted">{member.rank.label}</small>
      </li>
    }
  </ul>
}

fn option_for(member: Member) -> Option { Option { value: member.id, label: member.name } }

pub view CrewPicker(overview: Overview, candidates: List<Member>) {
  var search = ""
  live id = overview.summary.id
  live is_draft = overview.summary.stage is :draft

  // Chips can be removed, so an open debrief's crew is shown as a list instead.
  live chips = overview.crew.filter(_ => @is_draft).map(option_for)
  live offered = candidates
    .filter(member => not overview.crew.has(member) and text_search.contains(member.name, @search))
    .map(option_for)

  action add(member: Option) {
    queue if running

    detail = "The debrief is open, so they can't be taken off again."
    if @is_draft
        or await dialog.confirm("Add {member.label} to the crew?", detail, accept: "Add them") {
      await Server.crew.add(@id, member.value)
    }
  }

  fn choose(chosen: [Option]) {
    for member in chosen {
      if not @chips.has(member) { add(member) }
    }

    for member in @chips {
      if not chosen.has(member) { Server.crew.remove(@id, member.value) }
    }
  }

  <hgroup><h2>"Crew"</h2><p>"Only those who attended can give an account."</p></hgroup>
  <MultiSelect
    aria-label="Add to the crew"
    placeholder="Add a member"
    chosen={@chips}
    options={@offered}
    on.search={@search = value}
    on.change={choose(value)}
  />
  if not @is_draft { <CrewList crew={overview.crew}/> }
}
