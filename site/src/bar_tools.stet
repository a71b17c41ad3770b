// The row above the grid, which says which bars are chosen.
import ./arranging
import ./ruler
import ./studio

live bars = studio.song.band.bars

pub view BarTools() {
  <div class="bar-tools">
    <Choice/>
  </div>
}

// A finger has no Shift, and a drag along the ruler scrolls it, so this is how it chooses a run.
view Choice() {
  <div class="choice">
    "Bars"
    <BarSelect
      label="First chosen bar"
      bar={arranging.chosen.first}
      on.choose={arranging.choose(value, max(value, arranging.chosen.last))}
    />
    "to"
    <BarSelect
      label="Last chosen bar"
      bar={arranging.chosen.last}
      on.choose={arranging.choose(min(value, arranging.chosen.first), value)}
    />
    <span id="bar-count" role="status">"of {@bars}"</span>
  </div>
}

view BarSelect(label: Str, bar: Int, on.choose: Int) {
  <select
    aria-label={label}
    value={bar + 1}
    on.change={
      on.choose(value - 1)
      ruler.scroll_to(value - 1)
    }
  >
    for number in 1..=@bars { <option value={number}>"{number}"</option> }
  </select>
}
