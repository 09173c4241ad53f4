// The aerial from above. It's about 200 units long, and turns about the origin.
pub view Aerial(degrees: Int) {
  <g class="aerial" data-degrees={degrees.floor_mod(360)} style.rotate="{degrees}deg">
    <path d="M 0 66 V -96 M -46 62 H 46 M -46 50 H 46 M -31 -18 H 31 M -26 -42 H 26 M -21 -66 H 21"/>
    <rect x="-38" y="14" width="76" height="11" rx="5.5"/>
    <path class="tip" d="M 0 -108 l 9 22 h -18 Z"/>
  </g>
}
