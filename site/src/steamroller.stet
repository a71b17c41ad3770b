// The steamroller. Its origin is where its drum touches the road.
import math

const drum_radius = 56.0
const wheel_radius = 46.0

fn degrees_turned(distance: F64, radius: F64) -> Text {
  (distance / radius * 180.0 / math.pi).to_fixed(1)
}

pub view Steamroller(x: F64, y: F64, is_moving: Bool) {
  <g id="steamroller" class.moving={is_moving} transform="translate({x.to_fixed(1)} {y})">
    <g class="body">
      <circle class="steam" cx="-52" cy="-186" r="11"/>
      <circle class="steam second" cx="-52" cy="-186" r="11"/>
      <circle class="steam third" cx="-52" cy="-186" r="11"/>
      <path class="iron" d="M-60 -118v-42l-7 -14h30l-7 14v42z"/>
      <path class="brass" d="M-104 -118v-10a10 10 0 0 1 20 0v10z"/>
      <Driver/>
      <path class="pole" d="M-214 -110v-76M-128 -110v-76"/>
      <path class="paint" d="M-228 -184q57 -26 114 0v7h-114z"/>
      <rect class="paint" x="-150" y="-122" width="130" height="62" rx="16"/>
      <path class="paint" d="M-222 -118h96v76h-84q-12 0 -12 -12z"/>
      <path class="wave" d="M-118 -82h9v-20h13v20h13v-20h13v20h7"/>
    </g>
    <g transform="translate(-176 {-wheel_radius}) rotate({degrees_turned(x, wheel_radius)})">
      <circle class="iron" r={wheel_radius}/>
      <circle class="steel" r="34"/>
      <path class="spokes" d="M-34 0h68M0 -34v68M-24 -24l48 48M-24 24l48 -48"/>
      <circle class="brass" r="10"/>
    </g>
    <g transform="translate(0 {-drum_radius}) rotate({degrees_turned(x, drum_radius)})">
      <circle class="steel" r={drum_radius}/>
      <circle class="rivets" r="44" pathLength="12"/>
      <circle class="iron" r="30"/>
    </g>
    <path class="paint" d="M-46 -120h34q14 0 16 14l9 50a13 13 0 0 1 -25 5l-14 -43h-20z"/>
    <circle class="brass" cy={-drum_radius} r="6"/>
  </g>
}

// The driver is an old computer.
view Driver() {
  <rect class="casing" x="-198" y="-166" width="54" height="50" rx="8"/>
  <rect class="iron" x="-190" y="-159" width="40" height="30" rx="4"/>
  <path class="face" d="M-176 -153v6M-160 -153v6M-179 -142v5h21v-5"/>
}
