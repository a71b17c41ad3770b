import widgets/dialog
import widgets/toasts
import widgets/tooltips
import ./commands
import ./controls { Controls }
import ./copier { BrowserCopier, Copier }
import ./editor { Editor }
import ./history
import ./inspector { Inspector }
import ./lost_list { LostList }
import ./opening { LinkOpener }
import ./presses
import ./saving
import ./scope { Scope, Scrubber }
import ./speaker { Speaker, WebAudio }
import ./stage { Stage }
import ./toolbar { Toolbar }
import ./transport { Transport }

with Speaker = WebAudio {}, Copier = BrowserCopier {}

// A song with a person's own work in it isn't replaced until they've agreed.
claim before history.replace_song(_) {
  saving.has_own_work returned false or dialog.confirm returned true
}

// Nor is it looked for until the browser has put back what a crash took.
claim before saving.has_own_work() { saving.wait_for_recovery returned _ }

view Page() {
  <presses.Main class="app" on.keydown={commands.press(event)}>
    <header class="masthead">
      <hgroup>
        <h1>"Steamroll a Band " <span class="flat">"Flat"</span></h1>
        <p>"Four parts go in. One beeping voice comes out."</p>
      </hgroup>
      <Toolbar/>
    </header>
    <section class="panel roadside" aria-label="The steamroller">
      <div class="pictures"><Stage/><Scope/><Scrubber/></div>
      <div class="dashboard"><Transport/><Inspector/></div>
    </section>
    <div class="sidebar"><Controls/><LostList/></div>
    <Editor/>
    <dialog.ConfirmDialog/>
    <LinkOpener/>
    <toasts.ToastList/>
    <tooltips.Tooltips/>
  </presses.Main>
}
