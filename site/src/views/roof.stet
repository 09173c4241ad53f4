// The top of the house, with the player on it and the neighbor behind. Night falls as the turns go
// by.
import ../play
import ./aerial { Aerial }
import ./faces { NeighborsFace }
import ./polar

const stars = [(22, 30), (58, 74), (96, 18), (131, 52), (168, 14), (300, 16), (338, 58), (318, 104)]

pub view RoofScene() {
  live darkness = min(F64(play.current.log.size) / F64(play.roof.weather.airtime), 1.0)

  <svg
    class="scene {play.roof.weather.name}"
    viewBox="0 0 360 220"
    preserveAspectRatio="xMidYMin slice"
    aria-hidden="true"
  >
    <Sky darkness={@darkness}/>
    <path
      class="skyline"
      d="M 0 220 V 178 l 18 -14 l 18 14 v -30 l 7 -22 l 7 22 v 40 H 296 v -14 l 20 -15 l 9 7 v -9 h 7 v 14 l 8 6 l 20 -12 V 220 Z"
    />
    <Neighbor/>
    <rect class="brick" x="214" y="124" width="34" height="50"/>
    <rect class="coping" x="210" y="119" width="42" height="8" rx="2"/>
    <path class="slates" d="M 6 220 L 72 160 H 288 L 354 220 Z"/>
    <path class="courses" d="M 56 175 H 304 M 39 190 H 321 M 23 205 H 337"/>
    <path class="mast" d="M 207 164 V 52"/>
    <g transform="translate(207 50) scale(0.78 0.36)">
      <Aerial degrees={polar.wound_degrees(play.current.path)}/>
    </g>
    <Player/>
    <path
      class="cat"
      d="M 84 161 q -2 -15 5 -19 l -1 -12 l 5 4 h 4 l 5 -4 l -1 12 q 7 5 5 16 q 8 0 8 -10 h 3 q 1 13 -11 13 Z"
    />
  </svg>
}

view Sky(darkness: F64) {
  <linearGradient id="dusk" x2="0" y2="1">
    <stop offset="0" stop-color="#35408c"/>
    <stop offset="0.55" stop-color="#a8638f"/>
    <stop offset="0.9" stop-color="#f7a56b"/>
  </linearGradient>
  <rect width="360" height="220" fill="url(#dusk)"/>
  <g class="night" style.opacity={darkness}>
    <rect width="360" height="220"/>
    for (x, y) in stars key x { <circle cx={x} cy={y} r="1.3"/> }
  </g>
  <path class="moon" d="M 56 22 a 17 17 0 1 0 15 26 a 15 15 0 0 1 -15 -26 Z"/>
  <path
    class="wind"
    d="M -20 96 q 90 -16 190 0 t 210 -8 M -60 134 q 110 -12 220 0 t 220 -6 M -110 34 q 120 -12 240 0 t 250 0"
  />
}

view Neighbor() {
  <g class="neighbor">
    <rect class="cardigan" x="308" y="154" width="36" height="34" rx="13"/>
    <path class="sleeve" d="M 340 163 l 11 -3 l -4 -13"/>
    <g transform="translate(326 142) scale(0.68)"><NeighborsFace/></g>
    <circle class="skin" cx="346" cy="143" r="4.5"/>
    for x in 284..360 by 11 {
      <path class="picket" d="M {x} 220 V 174 l 5 -6 l 5 6 V 220 Z"/>
    }
  </g>
}

view Player() {
  <path class="legs" d="M 162 158 l 20 6 l -3 22"/>
  <path class="coat" d="M 150 163 q -2 -36 17 -40 q 14 2 10 40 Z"/>
  <path class="arms" d="M 168 133 l 20 3 l 17 -14"/>
  <circle class="skin" cx="207" cy="121" r="4.5"/>
  <circle class="skin" cx="170" cy="111" r="11"/>
  <path class="wool" d="M 158 110 a 12 13 0 0 1 23 -6 Z"/>
  <circle class="wool" cx="165" cy="94" r="4"/>
  <circle class="eye" cx="176" cy="110" r="1.3"/>
  <path class="wool scarf" d="M 178 121 v 6 h -18 q -12 8 -24 3 l 2 -7 q 10 4 21 -3 Z"/>
}
