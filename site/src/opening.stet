// Opens a tune, or a song that came in a link.
import router
import widgets/dialog
import widgets/toasts
import ./history
import ./link
import ./saving
import ./song { Song }
import ./studio

// A song from the Tunes menu that has yet to open, and its title.
var chosen: (Song, Text)? = none

pub fn choose(other: Song, title: Text) { @chosen = (other, title) }

// A menu's item can't do the waiting, since a question is withdrawn if its asker has gone by then.
task open_chosen {
  restart on @chosen

  (other, title) = @chosen else return
  await open_when_recovered(other, title)
  @chosen = none
}

// Every song is opened through this, so that none replaces a song that a crash has hidden.
fn open_when_recovered(other: Song, title: Text, unless_open: Bool = false) {
  await saving.wait_for_recovery()
  if unless_open and other == studio.song { return }

  ask_and_replace(other, title)
}

// Only one song is kept, so this asks before it replaces a person's own.
action ask_and_replace(other: Song, title: Text) {
  queue if running

  if saving.has_own_work() {
    detail = "Undo will bring yours back, but only until you leave this page, "
      + "change the song in another tab, or make {history.undo_steps} more changes. "
      + "To keep yours for good, cancel and copy a link to it."
    is_sure =
      await dialog.confirm("Replace your song with {title}?", detail: detail, accept: "Replace")
    if not is_sure { return }
  }

  history.replace_song(other)
}

pub view LinkOpener() {
  live fragment = router.fragment()

  task open_link {
    restart on @fragment

    code = @fragment.strip_prefix(link.prefix) else return
    if link.decode(code) is some(shared) {
      await open_when_recovered(shared, "the one in this link", unless_open: true)
    } else {
      toasts.show("That link is damaged, so its song couldn't be opened.", kind: :error)
    }

    // If the song stayed in the address, a reload would open it again over any changes.
    router.replace("/")
  }
}
