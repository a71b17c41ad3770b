// Explains how the steamroller decides and what the bars' commands do, and lists the keys.
import icons { Icon }
import widgets/dialog
import widgets/shortcuts
import ./auction { Reason }
import ./band { most_bars }
import ./commands

pub view HelpButton() {
  var is_open = false

  <button class="ghost" aria-label="How it works" on.click={@is_open = true}>
    <Icon name={icons.circle_question_mark}/><span class="wide-only">"How it works"</span>
  </button>
  if @is_open {
    <dialog.Dialog class="help" aria-label="How it works" on.close={@is_open = false}>
      <h2 tabindex="-1" autofocus>"How one beep plays a whole band"</h2>
      <Explanation/>
      <h3>"Rescuing a note"</h3>
      <RescueExplanation/>
      <h3>"Bars"</h3>
      <BarsExplanation/>
      <h3>"Keys"</h3>
      <shortcuts.Sheet commands={commands.all}/>
      <p>
        "On the grid, the arrows move the cursor and Enter adds or erases a note. Shift with Left or Right changes its length. "
        "On the bars' numbers, Left and Right choose a bar, and with Shift a run."
      </p>
      <footer><button on.click={@is_open = false}>"Done"</button></footer>
    </dialog.Dialog>
  }
}

view Explanation() {
  <p>
    "Early home computers could often play only one note at a time, so composers switched between parts faster than the ear could follow. "
    "Here each step of the grid is cut into slices, and every note that's playing bids for each one. The best bid wins, and a tie goes to the higher layer."
  </p>
  <ul>
    <li>
      <strong>"A protected melody note"</strong>" gets its opening slice, whatever the others bid."
    </li>
    <li>
      <strong>"A note that's beginning"</strong>
      " bids {Reason.beginning.weight} times its part's priority, until it has had a moment to register or its first step is over."
    </li>
    <li>
      <strong>"A note that's holding on"</strong>
      " bids {Reason.body.weight} times its priority. The notes of a chord take turns, which makes it flicker."
    </li>
    <li>
      <strong>"The tail"</strong>
      " of a long melody or bass note bids only its priority, so that another part can borrow it."
    </li>
  </ul>
  <p>"A note that wins no slice at all is squeezed out, and ends up on the road."</p>
  <p>
    <strong>"A repeated note"</strong>
    " has a break before it, so that two notes don't sound like one. "
    "Where a note wins its opening slice straight after the same pitch or drum, the slice before ends in 10 ms of silence, or half of that slice if that's less. "
    "The song loops, so its last slice counts as the one before its first."
  </p>
}

view RescueExplanation() {
  <ul>
    <li>
      <strong>"Rescue"</strong>
      " brings back a note that was squeezed out. It protects a melody note. "
      "A rescued bass, chord or drum note takes one slice without bidding, the earliest that it can have, even if its part or flicker is switched off. Then it bids as usual."
    </li>
    <li>
      <strong>"Where several want one slice,"</strong>
      " a protected opening comes first. Next is the rescued note that ends soonest, then the higher layer, then the lower row. "
      "The others try their next slice, and one may find no slice left."
    </li>
    <li>
      <strong>"Release"</strong>
      " is in the list called Rescued, and takes a rescue back. Until then the note has a ring on the grid, even if you move or copy it."
    </li>
  </ul>
}

view BarsExplanation() {
  <p>
    "A song has 1 to {most_bars} bars. Click or tap a bar's number to choose it. For a run of bars, Shift-click another, or pick the first and the last above the grid."
  </p>
  <ul>
    <li>
      <strong>"Insert before"</strong>
      " and "
      <strong>"Insert after"</strong>
      " add one empty bar beside the chosen ones."
    </li>
    <li><strong>"Duplicate"</strong>" inserts a copy of them straight after them."</li>
    <li><strong>"Delete"</strong>" removes them, and closes the gap."</li>
    <li>
      <strong>"Copy"</strong>
      " remembers them until you copy again or leave the page, even if you open another song."
    </li>
    <li>
      <strong>"Paste"</strong>
      " replaces as many bars as were copied, from the first chosen bar, and lengthens the song if it runs past the end."
    </li>
    <li>
      <strong>"Paste drums only"</strong>
      ", named for the part that's open, does the same for that part alone. The others act on all four parts."
    </li>
  </ul>
  <p>
    "A copy takes only the steps that lie in the chosen bars. A note that's held over a bar line loses only the steps that are deleted or pasted over, and becomes two if bars are put into its middle. "
    "Each command but Copy is one step to undo."
  </p>
}
