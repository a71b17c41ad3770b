// The bars' numbers along the top of the grid, which are buttons that choose them.
import widgets/list_keys
import ./arranging
import ./splicing { Bar }
import ./studio

live bars = studio.song.band.bars

pub view Ruler() {
  <div class="ruler" role="group" aria-label="Bars" on.keydown={press_key(event)}>
    for bar in 0..@bars {
      <button
        id="bar-{bar}"
        class="plain"
        tabindex={if bar == arranging.tip { 0 } else { -1 }}
        aria-pressed={arranging.chosen.has(bar)}
        on.click={pick(bar, event.shift)}
      >
        <span>"Bar {bar + 1}"</span>
      </button>
    }
  </div>
}

pub fn scroll_to(bar: Bar) { Window.scroll_into_view("bar-{bar}") }

fn pick(bar: Bar, is_extending: Bool) {
  if is_extending { arranging.extend_to(bar) } else { arranging.choose(bar, bar) }
}

fn press_key(event: KeyEvent) {
  if event.ctrl or event.meta or event.alt { return }

  move = list_keys.move_for(event.key, :row) else return
  bar = list_keys.item_after(move, Size(arranging.tip), @bars, :stop, _ => true) else return
  event.prevent_default()
  pick(bar, event.shift)
  scroll_to(bar)
  Window.focus("bar-{bar}")
}
