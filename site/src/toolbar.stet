// The buttons that act on the whole song.
import icons { Icon }
import widgets/menus
import ./help { HelpButton }
import ./opening
import ./sharing { DownloadButton, ShareButton }
import ./song { Song }
import ./studio
import ./tunes { Tune }

pub view Toolbar() {
  <div class="toolbar">
    <menus.Menu>
      view label() { <Icon name={icons.music}/>"Tunes" }
      for tune in Tune.all {
        <menus.MenuItem on.click={opening.choose(tune.song(), tune.title)}>
          {tune.title}
        </menus.MenuItem>
      }
      <hr/>
      <menus.MenuItem on.click={opening.choose(Song {}, "an empty song")}>
        "An empty song"
      </menus.MenuItem>
    </menus.Menu>
    <button
      class="ghost icon"
      aria-label="Undo"
      data-tip="Undo"
      disabled={not studio.can_undo}
      on.click={studio.step_back()}
    >
      <Icon name={icons.undo_2}/>
    </button>
    <button
      class="ghost icon"
      aria-label="Redo"
      data-tip="Redo"
      disabled={not studio.can_redo}
      on.click={studio.step_forward()}
    >
      <Icon name={icons.redo_2}/>
    </button>
    <ShareButton/>
    <DownloadButton/>
    <HelpButton/>
  </div>
}
