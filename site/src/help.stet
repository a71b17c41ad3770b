// Explains how the steamroller decides, and lists the keys.
import icons { Icon }
import widgets/dialog
import widgets/shortcuts
import ./auction { Reason }
import ./commands

pub view HelpButton() {
  var is_open = false

  <button class="ghost" aria-label="How it works" on.click={@is_open = true}>
    <Icon name={icons.circle_question_mark}/><span class="wide-only">"How it works"</span>
  </button>
  if @is_open {
    <dialog.Dialog class="help" aria-label="How it works" on.close={@is_open = false}>
      <h2 tabindex="-1" autofocus>"How one beep plays a whole band"</h2>
      <Explanation/>
      <h3>"Keys"</h3>
      <shortcuts.Sheet commands={commands.all}/>
      <p>
        "On the grid, the arrows move the cursor and Enter adds or erases a note. Shift with Left or Right changes its length."
      </p>
      <footer><button on.click={@is_open = false}>"Done"</button></footer>
    </dialog.Dialog>
  }
}

view Explanation() {
  <p>
    "Early home computers could often play only one note at a time, so composers switched between parts faster than the ear could follow. "
    "Here each step of the grid is cut into slices, and every note that's playing bids for each one. The best bid wins, and a tie goes to the higher layer."
  </p>
  <ul>
    <li>
      <strong>"A protected melody note"</strong>" gets its opening slice, whatever the others bid."
    </li>
    <li>
      <strong>"A note that's beginning"</strong>
      " bids {Reason.beginning.weight} times its part's priority, until it has had a moment to register or its first step is over."
    </li>
    <li>
      <strong>"A note that's holding on"</strong>
      " bids {Reason.body.weight} times its priority. The notes of a chord take turns, which makes it flicker."
    </li>
    <li>
      <strong>"The tail"</strong>
      " of a long melody or bass note bids only its priority, so that another part can borrow it."
    </li>
  </ul>
  <p>"A note that wins no slice at all is squeezed out, and ends up on the road."</p>
}
