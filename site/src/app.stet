import ./controls { Controls }
import ./lost_list { LostList }
import ./scope { Scope, Scrubber }
import ./stage { Stage }

view Page() {
  <main class="app">
    <header class="masthead">
      <hgroup>
        <h1>"Steamroll a Band " <span class="flat">"Flat"</span></h1>
        <p>"Four parts go in. One beeping voice comes out."</p>
      </hgroup>
    </header>
    <section class="panel roadside" aria-label="The steamroller">
      <div class="pictures"><Stage/><Scope/><Scrubber/></div>
    </section>
    <div class="sidebar"><Controls/><LostList/></div>
  </main>
}
