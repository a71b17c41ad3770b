// The steamroller's sliders and switches.
import ./band { Part }
import ./history
import ./settings { most_slices_per_step, top_priority }
import ./slider { Slider }
import ./studio
import ./tally { tally }

pub view Controls() {
  live settings = studio.song.settings

  <section class="panel padded" aria-labelledby="priorities">
    <header><h2 id="priorities">"Who gets the voice?"</h2><small>"Priority"</small></header>
    for part in Part.all { <PrioritySlider part={part}/> }
    <hr/>
    <SliceSlider/>
    <Trick
      label="Flicker through chords"
      hint="Otherwise only the top note plays."
      is_on={@settings.flickers_chords}
      on.toggle={history.change(song => song.settings.flickers_chords = value)}
    />
    <Trick
      label="Borrow the tails of long notes"
      hint="The ear fills in the rest."
      is_on={@settings.borrows_tails}
      on.toggle={history.change(song => song.settings.borrows_tails = value)}
    />
  </section>
}

view PrioritySlider(part: Part) {
  live priority = studio.song.settings.priority(part)
  live counts = tally(studio.strip, part)

  <div class="slider part-{part.name}" style.--filled={F64(@priority) / F64(top_priority)}>
    <strong>{part.label}</strong>
    <Slider
      class="range"
      dial={:priority(part)}
      aria-label="{part.label} priority"
      min="0"
      max={top_priority}
    />
    <span class="setting">
      if @priority == 0 { "off" } else { "{@priority}" }
    </span>
    <small class="tally">
      "{@counts.slices.with_noun("slice", "slices")} · {(@counts.notes - @counts.lost).with_commas()} of {@counts.notes.with_noun("note", "notes")} heard"
    </small>
  </div>
}

view SliceSlider() {
  live slices = studio.song.settings.slices_per_step

  <div class="slider" style.--filled={F64(@slices - 1) / F64(most_slices_per_step - 1)}>
    <strong>"Slices"</strong>
    <Slider
      class="range"
      dial={:slices}
      aria-label="Slices in a step"
      min="1"
      max={most_slices_per_step}
    />
    <span class="setting">"{@slices}"</span>
    <small id="thickness">
      "{studio.strip.owners.size.with_commas()} in all, each {studio.song.slice_milliseconds().to_fixed(0)} ms thin"
    </small>
  </div>
}

view Trick(label: Str, hint: Str, is_on: Bool, on.toggle: Bool) {
  <label class="trick">
    <span>{label}<small>{hint}</small></span>
    <input
      type="checkbox"
      role="switch"
      aria-label={label}
      checked={is_on}
      on.change={on.toggle(checked)}
    />
  </label>
}
