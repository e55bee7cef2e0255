// Showing and choosing the members who attended a callout.
import avatar { Avatar }
import text_search
import widgets/combobox { MultiSelect, Option }
import widgets/dialog
import ../../share/callout { takes_an_admin }
import ../../src/crew { Candidate, Member }
import ../../src/debriefs { Overview }

pub view CrewList(crew: List<Member>) {
  <ul class="list crew">
    for member in crew {
      <li>
        <Avatar name={member.name}/>
        <div>{member.name}</div>
        <small class="muted">{member.rank.label}</small>
      </li>
    }
  </ul>
}

// A member who has just been disabled is no longer a candidate.
fn email_of(option: Option, candidates: [Candidate]) -> Text {
  candidates.first_where(candidate => candidate.id == option.value)?.email else "disabled"
}

pub view CrewPicker(overview: Overview, candidates: List<Candidate>, is_admin: Bool) {
  var search = ""
  live id = overview.summary.id
  live is_draft = overview.summary.stage is :draft

  // Chips can be removed, so an open debrief's crew is shown as a list instead.
  live chips = overview.crew
    .filter(_ => @is_draft)
    .map(member => Option { value: member.id, label: member.name })
  live offered = candidates
    .filter(candidate => overview.crew.all(member => member.id != candidate.id))
    .filter(candidate => text_search.contains(candidate.name, @search))
    .map(candidate => Option { value: candidate.id, label: candidate.name })

  action add(member: Option) {
    queue if running

    detail = "The debrief is open, so they can't be taken off again."
    question = "Add {member.label} ({email_of(member, candidates)}) to the crew?"
    if @is_draft or await dialog.confirm(question, detail, accept: "Add them") {
      await Server.crew.add(@id, member.value)
    }
  }

  fn choose(chosen: [Option]) {
    for member in chosen {
      if not @chips.has(member) { add(member) }
    }

    for member in @chips {
      if not chosen.has(member) { Server.crew.remove(@id, member.value) }
    }
  }

  <hgroup><h2>"Crew"</h2><p>"Only those who attended can give an account."</p></hgroup>
  if is_admin or overview.summary.account_count == 0 {
    <MultiSelect
      aria-label="Add to the crew"
      placeholder="Add a member"
      chosen={@chips}
      options={@offered}
      on.search={@search = value}
      on.change={choose(value)}
    >
      view row(option) {
        <span>"{option.label} " <small class="muted">{email_of(option, candidates)}</small></span>
      }
    </MultiSelect>
  } else {
    <p class="muted">{takes_an_admin}</p>
  }
  if not @is_draft { <CrewList crew={overview.crew}/> }
}
