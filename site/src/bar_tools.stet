// The row above the grid, which says which bars are chosen, and has the commands for them.
import ./arranging
import ./bar_command { BarCommand, Obstacle }
import ./editing
import ./ruler
import ./studio

const edits: List<BarCommand> = [:insert_before, :insert_after, :duplicate, :delete]

live pastes: List<BarCommand> = [:paste, :paste_only(editing.pen.part)]
live bars = studio.song.band.bars

pub view BarTools() {
  <div class="bar-tools">
    <Choice/>
    <div class="commands" role="group" aria-label="Commands for the chosen bars">
      for i, command in edits key i { <CommandButton command={command}/> }
      <button class="small" on.click={arranging.copy_chosen()}>"Copy"</button>
      for i, command in @pastes key i { <CommandButton command={command}/> }
    </div>
    <Remarks/>
  </div>
}

// One that's unavailable keeps the focus, and a screen reader gives its reason.
view CommandButton(command: BarCommand) {
  live obstacle = arranging.obstacle_to(command)

  <button
    class="small"
    aria-disabled={@obstacle is not none}
    aria-describedby={if @obstacle is some(it) { "why-{it.name}" } else { none }}
    on.click={arranging.carry_out(command)}
  >
    {command.label()}
  </button>
}

// The reasons are written out, since a finger gets no tooltip.
view Remarks() {
  live commands = edits + @pastes

  <p class="remarks">
    <span id="copied" role="status">
      if arranging.copied is some(it) { "{it.bars.with_noun("bar", "bars")} copied. " }
    </span>
    for obstacle in Obstacle.all {
      blocked = @commands.filter(command => arranging.obstacle_to(command) == obstacle)
      if blocked.is_empty() { continue }
      <span id="why-{obstacle.name}" class="why">
        "{blocked.map(command => command.label()).join(", ")}: {obstacle.reason}. "
      </span>
    }
  </p>
}

// A finger has no Shift, and a drag along the ruler scrolls it, so this is how it chooses a run.
view Choice() {
  <div class="choice">
    "Bars"
    <BarSelect
      label="First chosen bar"
      bar={arranging.chosen.first}
      on.choose={arranging.choose(value, max(value, arranging.chosen.last))}
    />
    "to"
    <BarSelect
      label="Last chosen bar"
      bar={arranging.chosen.last}
      on.choose={arranging.choose(min(value, arranging.chosen.first), value)}
    />
    <span id="bar-count" role="status">"of {@bars}"</span>
  </div>
}

view BarSelect(label: Str, bar: Int, on.choose: Int) {
  <select
    aria-label={label}
    value={bar + 1}
    on.change={
      on.choose(value - 1)
      ruler.scroll_to(value - 1)
    }
  >
    for number in 1..=@bars { <option value={number}>"{number}"</option> }
  </select>
}
