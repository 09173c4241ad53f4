// The house, cut away to show who's shouting. The televisions are side on, so they give nothing
// away.
import ../play
import ../rules/family { Relative }
import ../rules/reception { Shout }
import ./faces { Face }
import ./roof { RoofScene }

pub view House() {
  <div class="house">
    <RoofScene/>
    <div class="rooms" aria-live="polite">
      for relative in Relative.all { <Room relative={relative}/> }
    </div>
  </div>
}

view Room(relative: Relative) {
  live latest: Shout? = play.current.log.last().map(shouts => shouts.get(relative))

  <div class="room {relative.name}" aria-atomic="true">
    <svg viewBox="0 0 300 130" preserveAspectRatio="xMinYMax slice" aria-hidden="true">
      <rect class="floor" y="118" width="300" height="12"/>
      <Sitter relative={relative} shout={@latest}/>
      <Television/>
    </svg>
    <p class="who"><b>{relative.title}</b><span>" wants {relative.show}"</span></p>
    if @latest is some(shout) {
      // The key makes the bubble pop again when a shout is repeated.
      <p class="bubble {shout.name}" key={play.current.log.size}>"{shout.word}!"</p>
    }
  </div>
}

view Sitter(relative: Relative, shout: Shout?) {
  live is_small = relative == :pip

  <rect class="chair" x="14" y="56" width="30" height="62" rx="12"/>
  <path class="legs" d={if @is_small { "M 60 98 h 42 v -4" } else { "M 60 98 h 38 l 4 17 h 7" }}/>
  <rect class="sweater" x="36" y="72" width="38" height="36" rx="15"/>
  <g transform={if @is_small { "translate(56 63) scale(0.85)" } else { "translate(56 57)" }}>
    <Face relative={relative} shout={shout}/>
  </g>
  <rect class="chair" x="14" y="96" width="74" height="24" rx="9"/>
}

view Television() {
  <path class="glow" d="M 230 58 L 90 34 V 118 H 130 L 230 94 Z"/>
  <path class="stand" d="M 242 100 l -6 20 M 268 100 l 6 20"/>
  <path class="cable" d="M 280 80 q 12 0 12 -14 V 0"/>
  <ellipse class="glass" cx="233" cy="76" rx="7" ry="20"/>
  <path class="cabinet" d="M 232 52 h 30 l 20 14 v 24 l -8 11 h -42 Z"/>
  <path class="vents" d="M 256 70 h 16 M 256 76 h 16 M 256 82 h 16"/>
}
