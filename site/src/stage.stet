// The picture of the sandwich, the steamroller and the strip that it leaves on the road.
import ./band { Part }
import ./player
import ./shapes { road }
import ./steamroller { Steamroller }
import ./studio

live bars = studio.song.band.bars

pub view Stage() {
  live roller = shapes.x_at(player.progress)

  <svg
    class="stage"
    style.--progress={player.progress}
    viewBox="0 0 {shapes.width} {shapes.height}"
    role="img"
    aria-label="A steamroller flattens a sandwich of melody, chords, bass and drums"
  >
    <Scenery/>
    if player.playing == :band {
      // The roller waits far off to the left while the whole band plays.
      <Sandwich roller={-shapes.width}/>
      <Toothpick x={@roller}/>
    } else {
      <Sandwich roller={@roller}/>
      <Ribbon roller={@roller}/>
      <Steamroller x={@roller} y={road} is_moving={player.playing == :flat}/>
      <Crumbs roller={@roller}/>
    }
  </svg>
}

view Scenery() {
  <path
    class="clouds"
    d="M40 70h30v-12h20v-12h44v12h24v12h22v12h-140zM470 30h24v-10h50v10h30v12h-104zM1010 22h20v-10h46v10h36v12h-102z"
  />
  <path
    class="town"
    d="M0 {road}v-70h50v-30h46v50h40v-86h56v66h34v-26h60v46h44v-100h50v60h52v-24h48v54h60v-76h44v36h58v40h46v-96h60v56h40v30h62v-60h52v46h48v-70h54v84h50v-40h58v-24h44v60h74V{road}z"
  />
  <rect class="road" y={road} width={shapes.width} height={shapes.height}/>
  <path class="road-line" d="M0 {shapes.height - 7.0}H{shapes.width}"/>
}

view Sandwich(roller: F64) {
  <path class="layer bread" d={shapes.layer_outline(shapes.bottom_bread, roller)}/>
  for part in Part.all.reversed() { <Filling part={part} roller={roller}/> }
  <path class="layer bread" d={shapes.crust_outline(roller)}/>
}

view Filling(part: Part, roller: F64) {
  live layer = shapes.layer_of(part)
  live notes = studio.song.band.notes_of(part)

  <g class="filling part-{part.name}">
    <path class="layer" d={shapes.layer_outline(@layer, roller)}/>
    <path class="notes" d={@notes.map(note => shapes.note_outline(note, @bars, roller)).join("")}/>
    <text
      opacity={shapes.plumpness(shapes.x_at(1.0), roller)}
      x={shapes.x_at(1.0) + 14.0}
      y={road - (@layer.bottom + @layer.top) / 2.0 + 7.0}
    >
      {part.label}
    </text>
  </g>
}

view Ribbon(roller: F64) {
  <clipPath id="rolled"><rect width={roller} height={shapes.height}/></clipPath>
  <g class="ribbon" clip-path="url(#rolled)">
    for part in Part.all {
      <path class="part-{part.name}" d={shapes.ribbon(studio.strip, part, road + 7.0)}/>
    }
  </g>
}

view Crumbs(roller: F64) {
  for i in studio.strip.lost {
    note = studio.strip.notes[i]
    crumb = shapes.crumb(note, @bars, roller) else continue
    <path
      class="crumb part-{note.part.name}"
      transform="translate({shapes.point(crumb.x, crumb.y)}) rotate({crumb.degrees.to_fixed(0)})"
      d="M-1 -11h4l7 5v5l-7 -4v11a5.5 4.5 0 1 1 -4 -4.3z"
    />
  }
}

view Toothpick(x: F64) {
  <g class="toothpick" transform="translate({x.to_fixed(1)} 0)">
    <path d="M0 4V{road}"/>
    <ellipse class="olive" cy="30" rx="13" ry="16"/>
    <circle class="pimento" cy="25" r="5"/>
  </g>
}
