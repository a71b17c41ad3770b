// The buttons that act on the whole song.
import icons { Icon }
import widgets/menus
import ./help { HelpButton }
import ./history
import ./opening
import ./sharing { DownloadButton, ShareButton }
import ./song { Song }
import ./tunes { Tune }

pub view Toolbar() {
  <div class="toolbar">
    <menus.Menu>
      view label() { <Icon name={icons.music}/>"Tunes" }
      for tune in Tune.all {
        <menus.MenuItem on.click={opening.choose(tune.song(), tune.title)}>
          {tune.title}
        </menus.MenuItem>
      }
      <hr/>
      <menus.MenuItem on.click={opening.choose(Song {}, "an empty song")}>
        "An empty song"
      </menus.MenuItem>
    </menus.Menu>
    <button
      class="ghost icon"
      aria-label="Undo"
      data-tip="Undo"
      disabled={not history.can_undo}
      on.click={history.step_back()}
    >
      <Icon name={icons.undo_2}/>
    </button>
    <button
      class="ghost icon"
      aria-label="Redo"
      data-tip="Redo"
      disabled={not history.can_redo}
      on.click={history.step_forward()}
    >
      <Icon name={icons.redo_2}/>
    </button>
    <ShareButton/>
    <DownloadButton/>
    <HelpButton/>
  </div>
}
