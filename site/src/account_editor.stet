// Where a member puts the events that they saw in order. Each move is saved as it's made.
import calls
import icons { Icon }
import extra/sortable { Sortable }
import widgets/dialog
import ../../share/events { Event }
import ../../share/recollection { Recollection, Sequence, max_sequences }
import ../../src/recalling { OwnAccount }
import ./account_screen { Notice, with_ids }
import ./moves

pub view AccountEditor(id: Text, account: OwnAccount) {
  live unsaved = moves.unsaved(id)
  live shown = @unsaved else account.recollection
  live circle = @shown.circle(account.events)
  live decision = calls.deciding_on(@shown)
  var chosen = 0
  live active = min(@chosen, @shown.sequences.size - 1)

  fn save(made_on: Recollection, sequences: List<Sequence>) {
    moves.make(id, made_on, Recollection { sequences })
  }

  fn replace_sequence(at: Int, replacement: Sequence) {
    var sequences = copy @shown.sequences
    sequences[at] = replacement
    save(@shown, sequences)
  }

  // All that this needs is read before it asks, and the server says if that has changed since.
  action delete_sequence(at: Int) {
    skip if running

    (asked_about, was_active) = (copy @shown, @active)
    var sequences = copy @shown.sequences
    is_sure = sequences.remove(at).size < 2
      or await dialog.confirm(
        "Delete sequence {at + 1}?",
        accept: "Delete it",
        is_destructive: true,
      )
    if not is_sure { return }
    if at < was_active { @chosen = was_active - 1 }
    save(asked_about, sequences)
  }

  fn add_sequence() {
    var sequences = copy @shown.sequences
    @chosen = sequences.size
    sequences.push([])
    save(@shown, sequences)
  }

  fn hand_in() {
    seen = @decision.seen
    if not await moves.settle(id) {
      fail calls.invalid("Your account wasn't handed in, since your moves weren't saved yet.")
    }

    await Server.recalling.hand_in(id, seen)
  }

  <Notice
    title="What came before what?"
    detail="Use only what you saw or heard yourself, and leave out the rest. It's saved as you go, and counts once you hand it in. Nobody else is shown your account, but others may work out what you said from the timeline, most easily when few accounts are in."
  />
  <div class="unsaved" role="status">
    if @unsaved is not none {
      <span class="badge warning">"Not saved yet. Keep this page open."</span>
    }
  </div>
  for at, sequence in @shown.sequences key at {
    <div class="card stack" role="group" aria-label="Sequence {at + 1}">
      if @shown.sequences.size > 1 {
        <div class="row">
          <h3>"Sequence {at + 1}"</h3>
          <button
            class="ghost small end"
            aria-label="Delete sequence {at + 1}"
            on.click={delete_sequence(at)}
          >
            "Delete"
          </button>
        </div>
      }
      <SequenceEditor
        events={account.events}
        sequence={sequence}
        is_active={at == @active}
        on.activate={@chosen = at}
        on.change={replace_sequence(at, value)}
      />
    </div>
  }
  if @circle is some(circle) {
    <p class="alert warning" role="alert">
      "These can't all be true: {circle.map(event => "“{event.label}”").join(" before ")}."
    </p>
  }
  <div class="row">
    <button disabled={@shown.sequences.size >= max_sequences} on.click={add_sequence()}>
      <Icon name={icons.plus}/>"Add a sequence"
    </button>
    <small class="muted">
      "For events that you can order among themselves, but not against the rest."
    </small>
    <button class="primary end" on.click={await hand_in()}>"Hand in my account"</button>
  </div>
}

// Only the active sequence offers the remaining events, so that there's one list of them to read.
view SequenceEditor(
  events: List<Event>,
  sequence: Sequence,
  is_active: Bool,
  on.activate,
  on.change: Sequence,
) {
  live remaining = events.filter(event => not sequence.has(event.id))

  <div class="with-sidebar">
    <div class="stack">
      if sequence.is_empty() {
        <div class="empty">
          <Icon name={icons.list_ordered}/>
          <p>"Pick the earliest thing that you remember, and go on from there."</p>
        </div>
      } else {
        <small class="muted">"Earliest first. Drag an event to move it."</small>
        <PlacedEvents events={events} sequence={sequence} on.change={on.change(value)}/>
      }
    </div>
    <div class="stack choices" tabindex="-1">
      if @remaining.is_empty() {
        <p class="muted">"You've placed every event."</p>
      } else if is_active {
        <h3>
          if sequence.is_empty() { "What came first?" } else { "What came next?" }
        </h3>
        for choice in @remaining {
          <button
            class="plain"
            aria-label="Add {choice.label}"
            on.click={on.change(sequence + [choice.id])}
          >
            <Icon name={icons.plus}/><span class="label">{choice.label}</span>
          </button>
        }
      } else {
        <button on.click={on.activate()}>"Add events here"</button>
      }
    </div>
  </div>
}

view PlacedEvents(events: List<Event>, sequence: Sequence, on.change: Sequence) {
  <Sortable
    class="placed"
    label="Your order"
    items={with_ids(events, sequence)}
    id={placed => placed.id}
    name={placed => Text(placed.label)}
    on.move={
      var moved = copy sequence
      value.apply(edit moved, id => id)
      on.change(moved)
    }
  >
    view row(placed) {
      <span class="pin">"{(sequence.find(placed.id) else 0) + 1}"</span>
      <span class="label">{placed.label}</span>
      <button
        class="ghost icon small"
        aria-label="Leave out {placed.label}"
        on.click={on.change(sequence.filter(id => id != placed.id))}
      >
        <Icon name={icons.x}/>
      </button>
    }
  </Sortable>
}
