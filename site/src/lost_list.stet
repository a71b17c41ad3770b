// The notes that were squeezed out entirely, and those that have been rescued.
import ./band { Note }
import ./editing
import ./grid
import ./history
import ./pitch { step_name }
import ./player
import ./studio
import ./tally { losses, rescues, rival_of }

const no_slice_left = "no slice left"

pub view LostList() {
  <div class="panel padded lists"><SqueezedOut/><Rescued/></div>
}

view SqueezedOut() {
  live lost = losses(studio.strip)
  live note_count = studio.strip.notes.size

  <section class="lost" aria-labelledby="squeezed-out">
    <header>
      <h2 id="squeezed-out">"Squeezed out"</h2>
      <span id="lost-count" role="status">
        "{@lost.size.with_commas()} of {@note_count.with_noun("note", "notes")}"
      </span>
    </header>
    if @note_count == 0 {
      <p>"There's nothing to squeeze yet. Draw some notes."</p>
    } else if @lost.is_empty() {
      <p>"Everyone survived! Every note gets at least one slice."</p>
    } else {
      <ul tabindex="-1">
        // A slider may change hundreds of rows, and it's quicker to refill them than to replace
        // them.
        for place, i in @lost key place { <LostNote note={studio.strip.notes[i]}/> }
      </ul>
    }
  </section>
}

view LostNote(note: Note) {
  live cause = match rival_of(studio.strip, note) {
    _ if note.is_rescued() => no_slice_left
    some(rival) => "under {studio.song.tuning.note_name(rival)}"
    none => "switched off"
  }

  <li class="part-{note.part.name}">
    <NoteButton note={note} cause={@cause}/>
    if not note.is_rescued() { <RescueButton note={note}/> }
  </li>
}

view RescueButton(note: Note) {
  // A press refills the row with the next note. A new button keeps a double click or a second Enter
  // from rescuing that too, and a slider needn't wait for new ones.
  var presses = 0
  live (name, tip) = if note.part == :melody {
    (step_name(note.start), "Protect its opening slice")
  } else {
    (full_name(note), "Give it one slice without bidding")
  }

  <button
    class="small"
    key={@presses}
    aria-label="Rescue {@name}"
    data-tip={@tip}
    on.click={
      history.change(song => song.band.mark(note, true))
      @presses += 1
    }
  >
    "Rescue"
  </button>
}

view Rescued() {
  live rescued = rescues(studio.strip)
  live lost = Set.of(studio.strip.lost.map(i => studio.strip.notes[i]))

  if not @rescued.is_empty() {
    <section class="rescues" aria-labelledby="rescued">
      <h2 id="rescued">"Rescued"</h2>
      <ul tabindex="-1">
        for note in @rescued key note { <RescuedNote note={note} is_lost={@lost.has(note)}/> }
      </ul>
    </section>
  }
}

view RescuedNote(note: Note, is_lost: Bool) {
  <li class="part-{note.part.name}">
    <NoteButton note={note} cause={if is_lost { no_slice_left } else { none }}/>
    <button
      class="small"
      aria-label="Release {full_name(note)}"
      on.click={history.change(song => song.band.mark(note, false))}
    >
      "Release"
    </button>
  </li>
}

// `cause` says why the note is lost, if it is.
view NoteButton(note: Note, cause: Str?) {
  <button class="plain" on.click={point_out(note)}>
    <strong>"{studio.song.tuning.note_name(note)} "</strong>
    <small>
      {step_name(note.start)}if cause is some(it) { " · {it}" }
    </small>
  </button>
}

fn full_name(note: Note) -> Text {
  "{studio.song.tuning.note_name(note)} at {step_name(note.start)}"
}

// Shows the note on the grid, and parks the roller on its first slice so that the bids there show.
fn point_out(note: Note) {
  player.stop()
  player.move_to(studio.song.settings.opening_slice(note))
  editing.show_note(note)
  grid.scroll_to_cursor()
}
