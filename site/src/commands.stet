// The keyboard shortcuts that work all over the page.
import browser
import widgets/shortcuts { Command }
import ./history
import ./player

pub type Action = play_flat | play_band | undo | redo

pub const all: List<Command<Action>> = [
  Command { id: :play_flat, label: "Steamroll it, or stop", keys: "space" },
  Command { id: :play_band, label: "Hear the whole band, or stop", keys: "b" },
  Command { id: :undo, label: "Undo", keys: "mod+z" },
  Command { id: :redo, label: "Redo", keys: "mod+shift+z" },
]

var listener = shortcuts.Listener()

pub fn press(event: KeyEvent) {
  if event.key == " " and is_space_taken() { return }

  chosen = @listener.press(event, all) else return
  match chosen {
    :play_flat => if not event.repeat { play_or_stop() }
    :play_band => if not event.repeat { player.toggle(:band) }
    :undo => history.step_back()
    :redo => history.step_forward()
  }
}

// Space stops whichever mix is playing.
fn play_or_stop() { player.toggle(player.playing else :flat) }

// Space presses a button or a switch that has the focus.
fn is_space_taken() -> Bool {
  document.active_element?.matches("button:not([role=tab]), [role=switch]") else false
}
