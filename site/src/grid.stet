// The grid on which the open part is written. Each note shows which of its slices are heard.
import icons { Icon }
import ./band { Note, steps_per_bar, steps_per_beat }
import ./editing
import ./following
import ./pitch { degrees_per_octave, step_name }
import ./player
import ./ruler { Ruler }
import ./strip { Run }
import ./studio

live part = editing.pen.part
live runs = editing.preview.runs().filter(run => run.note.part == @part).group_by(run => run.note)
live lost = Set.of(editing.preview.lost)

pub view Grid() {
  live beat = player.slice / studio.song.settings.slices_per_step / steps_per_beat

  // The cells mustn't move under a press, which may be about to become a drag.
  task follow_playhead {
    run while player.playing is not none and following.is_on and not editing.is_pressed
    restart on @beat, studio.song.band.bars

    await next_draw()
    following.show(@beat, studio.song.band.bars)
  }

  <div
    id="scroller"
    class="scroller part-{@part.name}"
    style.--rows={@part.row_count}
    style.--bars={studio.song.band.bars}
    style.--steps={studio.song.band.step_count()}
    on.scroll={following.notice_scroll()}
  >
    <div class="sheet">
      <Ruler/>
      <RowNames side="left"/>
      <Cells/>
      <RowNames side="right"/>
      if @part == :melody { <Shields/> }
    </div>
  </div>
  <p id="cursor-status" class="sr-only" aria-live="polite">{describe_cursor()}</p>
}

view RowNames(side: Literal) {
  <div class="names {side}" aria-hidden="true">
    for row in reverse 0..@part.row_count {
      <span class.tonic={row % degrees_per_octave == 0 or @part == :drums}>
        {studio.song.tuning.row_name(@part, row)}
      </span>
    }
  </div>
}

// Each melody note has a shield below its opening, which turns its protection on and off.
view Shields() {
  live notes =
    editing.preview.notes.filter(note => note.part == :melody).sorted_by(note => note.start)

  <span class="shields-name">"Protect"</span>
  <div class="shields">
    for note in @notes key note.start {
      <button
        class="plain"
        aria-label="Protect {step_name(note.start)}"
        aria-pressed={note.is_protected()}
        data-tip={
          if note.is_protected() {
            "Protected: it always gets its opening slice"
          } else {
            "Not protected: it has to bid for its opening"
          }
        }
        style.--start={note.start}
        on.click={editing.protect(note.start, not note.is_protected())}
      >
        <Icon name={icons.shield}/>
      </button>
    }
  </div>
}

view Cells() {
  <div
    id="cells"
    role="application"
    aria-label="{@part.label} notes"
    tabindex="0"
    on.pointerdown={editing.press_pointer(event)}
    on.pointermove={editing.move_pointer(event)}
    on.pointerup={editing.lift_pointer(event)}
    on.pointercancel={editing.drop_gesture()}
    on.blur={editing.drop_gesture()}
    on.keydown={press_key(event)}
  >
    for i, note in editing.preview.notes key i {
      if note.part == @part {
        <NoteBlock note={note} won={@runs.get(note) else []} is_lost={@lost.has(Size(i))}/>
      }
    }
    <div id="cursor-bar" style.--index={editing.cursor.step / steps_per_bar}></div>
    <div id="cursor" style.--row={editing.cursor.row} style.--start={editing.cursor.step}></div>
    <div class="playhead" style.left="{100.0 * player.progress}%"></div>
  </div>
}

view NoteBlock(note: Note, won: [Run], is_lost: Bool) {
  <div
    class="note"
    class.lost={is_lost}
    class.rescued={note.is_rescued()}
    style.--row={note.row}
    style.--start={note.start}
    style.--length={note.length}
  >
    for i, run in won key i { <Heard run={run}/> }
  </div>
}

view Heard(run: Run) {
  live settings = editing.preview.settings
  live opening = @settings.opening_slice(run.note)
  live slice_width = 100.0 / F64(@settings.end_slice(run.note) - @opening)

  <span
    class="heard"
    style.left="{(F64(run.from - @opening) * @slice_width).round_to(1)}%"
    style.width="{(F64(run.to - run.from) * @slice_width).round_to(1)}%"
  ></span>
}

fn press_key(event: KeyEvent) {
  if event.ctrl or event.meta or event.alt { return }

  match event.key {
    "ArrowLeft" if event.shift => editing.stretch_at_cursor(-1)
    "ArrowRight" if event.shift => editing.stretch_at_cursor(1)
    "ArrowLeft" => editing.move_cursor(0, -1)
    "ArrowRight" => editing.move_cursor(0, 1)
    "ArrowUp" => editing.move_cursor(1, 0)
    "ArrowDown" => editing.move_cursor(-1, 0)
    "Enter" => if not event.repeat { editing.click_at_cursor() }
    "Escape" => editing.drop_gesture()
    else => return
  }

  event.prevent_default()
  Window.scroll_into_view("cursor")
}

// Shows the cursor's bar. On a phone that doesn't all fit, so the cursor has the last word.
pub action scroll_to_cursor() {
  restart if running

  await next_draw()
  Window.scroll_into_view("cursor-bar")
  Window.scroll_into_view("cursor")
}

// Tells a screen reader what's at the cursor.
fn describe_cursor() -> Text {
  (row, step) = (editing.cursor.row, editing.cursor.step)
  place = "{studio.song.tuning.row_name(@part, row)}, {step_name(step)}"
  note = studio.song.band.note_at(@part, row, step) else return "{place}: empty"
  fate = if @runs.has(note) { "heard" } else { "lost" }
  kind = if note.is_rescued() { "rescued note" } else { "note" }
  "{place}: a {kind} of {note.length.with_noun("step", "steps")}, {fate}"
}
