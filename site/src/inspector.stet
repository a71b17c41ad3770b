// Shows the bids for the slice that's under the roller.
import ./auction { Bid }
import ./pitch { step_name }
import ./player
import ./studio

pub view Inspector() {
  <div class="inspector">
    match player.playing {
      some(:flat) => <Hint title="One square wave">
        "Try the sliders as it plays, or stop to see who won each slice."
      </Hint>
      some(:band) => <Hint title="A voice for every note">
        "This is the band before the roller gets to it."
      </Hint>
      none => <Auction/>
    }
  </div>
}

view Hint(title: Str, children: view()) {
  <p><strong>{title}</strong></p>
  <p>children()</p>
}

view Auction() {
  live strip = studio.strip
  live bids = @strip.bids(player.slice)

  <p>
    <strong id="slice">
      "Slice {player.slice + 1}, in {step_name(player.slice / @strip.settings.slices_per_step)}"
    </strong>
    <span class="wide-only">" Drag the roller to see who bids for another."</span>
    <span class="narrow-only">" Drag the white line."</span>
  </p>
  if @bids.is_empty() {
    <p>"Nobody bids for this slice, so it's silent."</p>
  } else {
    <ol aria-label="Bids, best first" tabindex="0">
      for bid in @bids key bid.owner {
        <BidChip bid={bid} has_won={@strip.owners[player.slice] == bid.owner}/>
      }
    </ol>
  }
}

view BidChip(bid: Bid, has_won: Bool) {
  <li class="part-{bid.note.part.name}" class.winner={has_won}>
    <strong>"{studio.song.tuning.note_name(bid.note)} "</strong>
    match bid.offer {
      :protected => "protected opening"
      :rescued(_) => "rescued"
      :weighed(reason, strength, _) => "{reason.label}, {strength}"
    }
  </li>
}
