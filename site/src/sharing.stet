// Gives the song to someone else, as a link or as a sound file.
import browser
import icons { Icon }
import widgets/dialog
import widgets/toasts
import ./copier { Copier }
import ./link
import ./studio
import ./synth
import ./wav

pub view ShareButton() {
  var uncopied: Text? = none

  action share() {
    skip if running

    address =
      "{window.location.origin}{window.location.pathname}#{link.prefix}{link.encode(studio.song)}"
    if await Copier.write(address) is :copied {
      toasts.show("The link is copied. The whole song is in it.", kind: :success)
    } else {
      @uncopied = address
    }
  }

  <button class="ghost" aria-label="Copy a link" on.click={share()}>
    <Icon name={icons.link}/><span class="wide-only">"Copy a link"</span>
  </button>
  if @uncopied is some(address) {
    <dialog.Dialog aria-label="The song's link" on.close={@uncopied = none}>
      <label>
        "This browser wouldn't copy the link, so here it is." <input readonly value={address}/>
      </label>
      <footer><button on.click={@uncopied = none}>"Done"</button></footer>
    </dialog.Dialog>
  }
}

pub view DownloadButton() {
  <button class="ghost" aria-label="Save as WAV" on.click={download()}>
    <Icon name={icons.download}/><span class="wide-only">"Save as WAV"</span>
  </button>
}

fn download() {
  bytes = wav.encode(synth.one_voice(studio.song), synth.sample_rate)
  Files.download(Files.from_bytes("steamrolled.wav", "audio/wav", bytes))
}
