// A close-up of the strip, which shows the one voice darting between the parts.
import ./band { Part, steps_per_bar }
import ./player
import ./presses
import ./shapes
import ./studio
import ./trace

pub view Scope() {
  live x = shapes.x_at(player.progress).to_fixed(1)
  live bars = studio.song.band.bars

  <svg
    class="scope"
    class.unheard={player.playing == :band}
    viewBox="0 0 {shapes.width} {trace.height}"
    preserveAspectRatio="none"
    role="img"
    aria-label="The path of the one voice through the parts"
  >
    for bar in 0..=@bars {
      <path class="bar-line" d="M{shapes.x_of_step(bar * steps_per_bar, @bars)} 0V{trace.height}"/>
    }
    <path class="leaps" d={trace.leaps(studio.strip)}/>
    for part in Part.all {
      <path class="dashes part-{part.name}" d={trace.dashes(studio.strip, part)}/>
    }
    <rect class="ahead" x={@x} width={shapes.width} height={trace.height}/>
    <path class="needle" d="M{@x} 0V{trace.height}"/>
  </svg>
  <p class="caption" aria-hidden="true">"The strip, close up"</p>
}

// An unseen slider lies over the pictures, so the roller can be dragged or moved by the arrow keys.
pub view Scrubber() {
  live slice_count = studio.strip.owners.size

  <input
    class="scrubber"
    type="range"
    aria-label="Roller position"
    aria-valuetext="Slice {player.slice + 1} of {@slice_count}"
    style.left="{100.0 * shapes.left / shapes.width}%"
    style.width="{100.0 * shapes.length / shapes.width}%"
    min="0"
    max={@slice_count - 1}
    value={player.slice}
    on.input={if presses.held != :stray { player.move_to(value) }}
  />
}
