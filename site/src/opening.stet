// Opens a tune, or a song that came in a link.
import router
import widgets/dialog
import widgets/toasts
import ./link
import ./song { Song }
import ./studio

// Only one song is kept, so this asks before it replaces a person's own.
pub action open_song(other: Song, title: Text) {
  queue if running

  if studio.has_own_work() {
    detail = "Undo will bring yours back, but only until you leave this page, "
      + "change the song in another tab, or make {studio.undo_steps} more changes. "
      + "To keep yours for good, cancel and copy a link to it."
    is_sure =
      await dialog.confirm("Replace your song with {title}?", detail: detail, accept: "Replace")
    if not is_sure { return }
  }

  studio.open(other)
}

pub view LinkOpener() {
  live fragment = router.fragment()

  task open_link {
    restart on @fragment

    code = @fragment.strip_prefix(link.prefix) else return
    if link.decode(code) is some(shared) {
      if shared != studio.song { open_song(shared, "the one in this link") }
    } else {
      toasts.show("That link is damaged, so its song couldn't be opened.", kind: :error)
    }

    // If the song stayed in the address, a reload would open it again over any changes.
    router.replace("/")
  }
}
