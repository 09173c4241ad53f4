// A ring round the dial for each relative, lit wherever their transmitter could be.
import ../play
import ../replay
import ../rules/compass { Heading }
import ../rules/family { Relative }
import ./polar

table radius(relative: Relative) -> F64 {
  :gran => 207.0
  :dad  => 175.0
  :pip  => 143.0
}

pub view Ring(relative: Relative) {
  live possible = play.possible_bearings(replay.seen_so_far, relative)
  live pin = play.shown_notes.get(relative).pin

  <g class="ring {relative.name}" class.open={not play.current.is_bolted()}>
    for bearing in compass.all_headings {
      <path
        class="cell"
        role="presentation"
        class.lit={@possible is some(bearings) and bearings.has(bearing)}
        data-degrees={compass.degrees(bearing)}
        d={polar.arc(F64(bearing) - 0.465, F64(bearing) + 0.465, radius(relative))}
        on.click={play.place_pin(relative, if @pin == bearing { none } else { bearing })}
      />
    }
    if @pin is some(bearing) { <Mast relative={relative} bearing={bearing}/> }
    match @possible {
      none => <Caption relative={relative} text="How far behind is {relative.title}?"/>
      some(bearings) => if bearings.is_empty() {
        <Caption relative={relative} text="Nothing fits {relative.title} at that delay"/>
      }
    }
  </g>
}

view Caption(relative: Relative, text: Str) {
  <path id="caption-{relative.name}" fill="none" d={polar.arc(-5.0, 5.0, radius(relative) - 5.0)}/>
  <text class="caption">
    <textPath href="#caption-{relative.name}" startOffset="50%">{text}</textPath>
  </text>
}

// A transmitter, with a line along the headings from which its channel can be watched.
view Mast(relative: Relative, bearing: Heading) {
  live reach = F64(play.current.reaches.get(relative)) + 0.45
  live span = polar.arc(F64(bearing) - @reach, F64(bearing) + @reach, radius(relative) - 13.0)

  <g class="mast" data-degrees={compass.degrees(bearing)}>
    <path class="reach" d={@span}/>
    <g transform="translate({polar.coordinates(F64(bearing), radius(relative))})">
      <circle r="16"/>
      <path d="M -5 10 L 0 -3 L 5 10 M -3 6 H 3 M -6 -9 q -5 5 0 10 M 6 -9 q 5 5 0 10"/>
    </g>
  </g>
}
