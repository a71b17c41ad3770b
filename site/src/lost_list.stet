// The notes that were squeezed out entirely.
import ./band { Note }
import ./editing
import ./grid
import ./pitch { step_name }
import ./player
import ./studio
import ./tally { losses, rival_of }

pub view LostList() {
  live lost = losses(studio.strip)
  live note_count = studio.strip.notes.size

  <section class="panel padded lost" aria-labelledby="squeezed-out">
    <header>
      <h2 id="squeezed-out">"Squeezed out"</h2>
      <span id="lost-count" role="status">
        "{@lost.size.with_commas()} of {@note_count.with_noun("note", "notes")}"
      </span>
    </header>
    if @note_count == 0 {
      <p>"There's nothing to squeeze yet. Draw some notes."</p>
    } else if @lost.is_empty() {
      <p>"Everyone survived! Every note gets at least one slice."</p>
    } else {
      <ul tabindex="-1">
        // A slider may change hundreds of rows, and it's quicker to refill them than to replace
        // them.
        for place, i in @lost key place { <LostNote note={studio.strip.notes[i]}/> }
      </ul>
    }
  </section>
}

view LostNote(note: Note) {
  live tuning = studio.song.tuning
  live cause = match rival_of(studio.strip, note) {
    some(rival) => "under {@tuning.note_name(rival)}"
    none => "switched off"
  }

  <li class="part-{note.part.name}">
    <button class="plain" on.click={point_out(note)}>
      <strong>"{@tuning.note_name(note)} "</strong>
      <small>"{step_name(note.start)} · {@cause}"</small>
    </button>
    if note.part == :melody {
      <button
        class="small"
        key={note.start}
        aria-label="Rescue {step_name(note.start)}"
        data-tip="Protect its opening slice"
        on.click={studio.protect(note, true)}
      >
        "Rescue"
      </button>
    }
  </li>
}

// Shows the note on the grid, and parks the roller on its first slice so that the bids there show.
fn point_out(note: Note) {
  player.stop()
  player.move_to(studio.song.settings.opening_slice(note))
  editing.show_note(note)
  grid.scroll_to_cursor()
}
