// The buttons that play the song.
import icons { Icon }
import ./player { Mix }

pub view Transport() {
  <div class="transport">
    <button class="primary" on.click={player.toggle(:flat)}>
      <PlayLabel mix={:flat} label="Steamroll it"/>
    </button>
    <button on.click={player.toggle(:band)}>
      <PlayLabel mix={:band} label="Hear the whole band"/>
    </button>
  </div>
}

view PlayLabel(mix: Mix, label: Str) {
  if player.playing == mix {
    <Icon name={icons.square}/>
    "Stop"
  } else {
    <Icon name={icons.play}/>
    {label}
  }
}
