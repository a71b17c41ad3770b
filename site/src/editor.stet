// The panel in which the band is written.
import icons { Icon }
import widgets/tabs
import ./band { Part }
import ./bar_tools { BarTools }
import ./editing
import ./grid { Grid }
import ./history
import ./pitch { Letter, Scale }
import ./slider { Slider }
import ./song { fastest_tempo, slowest_tempo }
import ./studio

live part = editing.pen.part

pub view Editor() {
  <section class="panel editor" aria-label="The band">
    <header>
      <tabs.Tabs
        id="parts"
        aria-label="Parts"
        items={Part.all}
        selected={@part}
        on.select={editing.open_part(value)}
      >
        view label(item) {
          <span class="tab-name part-{item.name}">{item.label}</span>
        }
      </tabs.Tabs>
      <KeyAndTempo/>
    </header>
    <tabs.Panel id="parts">
      <BarTools/>
      <Grid/>
      <footer class="part-{@part.name}">
        <Legend/>
        <Tools/>
      </footer>
    </tabs.Panel>
  </section>
}

view KeyAndTempo() {
  <div class="key-and-tempo">
    <select
      aria-label="Key"
      value={studio.song.tuning.tonic}
      on.change={history.change(it => it.tuning.tonic = value)}
    >
      for letter in Letter.all { <option value={letter.name}>{letter.label}</option> }
    </select>
    <select
      aria-label="Scale"
      value={studio.song.tuning.scale}
      on.change={history.change(it => it.tuning.scale = value)}
    >
      for scale in Scale.all { <option value={scale.name}>{scale.label}</option> }
    </select>
    <Slider class="range" dial={:tempo} aria-label="Tempo" min={slowest_tempo} max={fastest_tempo}/>
    <span id="tempo">"{studio.song.tempo} bpm"</span>
  </div>
}

view Legend() {
  <div class="legend">
    <p>
      if @part == :drums {
        "Click to add or erase a hit. "
        <span class="roll">"With a mouse, drag along a row for a roll."</span>
      } else {
        "Click to add or erase a note. Drag to move it, or pull its end."
      }
    </p>
    <p>
      <i class="heard"></i>"heard " <i></i>"given away " <i class="lost"></i>"squeezed out "
      if @part != :melody { <i class="ring"></i>"rescued" }
    </p>
  </div>
}

view Tools() {
  <div class="tools">
    if @part == :melody { <ProtectAll/> }
    if @part == :chords { <ChordPen/> }
    <button
      class="small ghost"
      disabled={studio.song.band.notes_of(@part).is_empty()}
      on.click={editing.clear_part()}
    >
      <Icon name={icons.eraser}/>"Clear {@part.name}"
    </button>
  </div>
}

view ProtectAll() {
  live notes = studio.song.band.notes_of(:melody)

  <button
    class="small ghost"
    disabled={@notes.all(note => note.is_protected())}
    on.click={editing.protect_all(true)}
  >
    <Icon name={icons.shield}/>"Protect all"
  </button>
  <button
    class="small ghost"
    disabled={not @notes.any(note => note.is_protected())}
    on.click={editing.protect_all(false)}
  >
    <Icon name={icons.shield_off}/>"Protect none"
  </button>
}

view ChordPen() {
  <div class="segmented" role="group" aria-label="What a click draws">
    <button
      class="small"
      aria-pressed={editing.pen.draws_triads}
      on.click={editing.set_triads(true)}
    >
      "Whole chords"
    </button>
    <button
      class="small"
      aria-pressed={not editing.pen.draws_triads}
      on.click={editing.set_triads(false)}
    >
      "Single notes"
    </button>
  </div>
}
