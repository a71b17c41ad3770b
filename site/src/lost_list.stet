// The notes that were squeezed out entirely, and those that have been rescued.
import ./band { Note }
import ./editing
import ./grid
import ./history
import ./pitch { step_name }
import ./player
import ./studio
import ./tally { losses, rescues, rival_of }

const no_slice_left = "no slice left"

pub view LostList() {
  <div class="panel padded lists"><SqueezedOut/><Rescued/></div>
}

view SqueezedOut() {
  live lost = losses(studio.strip)
  live note_count = studio.strip.notes.size

  <section class="lost" aria-labelledby="squeezed-out">
    <header>
      <h2 id="squeezed-out">"Squeezed out"</h2>
      <span id="lost-count" role="status">
        "{@lost.size.with_commas()} of {@note_count.with_noun("note", "notes")}"
      </span>
    </header>
    if @note_count == 0 {
      <p>"There's nothing to squeeze yet. Draw some notes."</p>
    } else if @lost.is_empty() {
      <p>"Everyone survived! Every note gets at least one slice."</p>
    } else {
      <ul tabindex="-1">
        // A slider may change hundreds of rows, and it's quicker to refill them than to replace
        // them.
        for place, i in @lost key place { <LostNote note={studio.strip.notes[i]}/> }
      </ul>
    }
  </section>
}

view LostNote(note: Note) {
  live cause = match rival_of(studio.strip, note) {
    _ if note.is_rescued() => no_slice_left
    some(rival) => "under {studio.song.tuning.note_name(rival)}"
    none => "switched off"
  }

  <li class="part-{note.part.name}">
    <NoteButton note={note} cause={@cause}/>
    if not note.is_rescued() { <MarkButton note={note}/> }
  </li>
}

view Rescued() {
  live rescued = rescues(studio.strip)
  live lost = Set.of(studio.strip.lost.map(i => studio.strip.notes[i]))

  if not @rescued.is_empty() {
    <section class="rescues" aria-labelledby="rescued">
      <h2 id="rescued">"Rescued"</h2>
      <ul tabindex="-1">
        for note in @rescued key note { <RescuedNote note={note} is_lost={@lost.has(note)}/> }
      </ul>
    </section>
  }
}

view RescuedNote(note: Note, is_lost: Bool) {
  <li class="part-{note.part.name}">
    <NoteButton note={note} cause={if is_lost { no_slice_left } else { none }}/>
    <MarkButton note={note}/>
  </li>
}

// Rescues a note, or releases one that has its mark.
//
// A press brings the next note into the row, and a double click or a second Enter mustn't act on
// that too. So each press makes a new button, which has no focus, and on which Stet drops what the
// browser calls a double click. That's in place of the wider rule in presses.stet, so that notes
// can be rescued one after another. A slider makes no new buttons, and needn't wait for them.
view MarkButton(note: Note) {
  var generation = 0
  live wording = wording_for(note)

  <button
    class="small"
    key={@generation}
    data-own-double-click=""
    aria-label="{@wording.verb} {@wording.name}"
    data-tip={@wording.tip}
    on.click={
      history.change(song => song.band.mark(note, not note.is_marked))
      @generation += 1
    }
  >
    {@wording.verb}
  </button>
}

data Wording { verb: Text, name: Text, tip: Text? = none }

fn wording_for(note: Note) -> Wording {
  if note.is_marked {
    Wording { verb: "Release", name: full_name(note) }
  } else if note.part == :melody {
    Wording { verb: "Rescue", name: step_name(note.start), tip: "Protect its opening slice" }
  } else {
    Wording { verb: "Rescue", name: full_name(note), tip: "Give it one slice without bidding" }
  }
}

// `cause` says why the note is lost, if it is.
view NoteButton(note: Note, cause: Str?) {
  <button class="plain" on.click={point_out(note)}>
    <strong>"{studio.song.tuning.note_name(note)} "</strong>
    <small>
      {step_name(note.start)}if cause is some(it) { " · {it}" }
    </small>
  </button>
}

fn full_name(note: Note) -> Text {
  "{studio.song.tuning.note_name(note)} at {step_name(note.start)}"
}

// Shows the note on the grid, and parks the roller on its first slice so that the bids there show.
fn point_out(note: Note) {
  player.stop()
  player.move_to(studio.song.settings.opening_slice(note))
  editing.show_note(note)
  grid.scroll_to_cursor()
}
