// A ring round the dial for each relative, lit wherever their transmitter could be.
import ../play
import ../rules/compass { notches }
import ../rules/family { Relative }
import ./polar

table radius(relative: Relative) -> F64 {
  :gran => 207.0
  :dad  => 175.0
  :pip  => 143.0
}

pub view Ring(relative: Relative) {
  live possible = play.possible_bearings(relative)

  <g class="ring {relative.name}">
    for bearing in 0..notches {
      <path
        class="cell"
        class.lit={@possible is some(bearings) and bearings.has(bearing)}
        data-degrees={compass.degrees(bearing)}
        d={polar.arc(F64(bearing) - 0.465, F64(bearing) + 0.465, radius(relative))}
      />
    }
    match @possible {
      none => <Caption relative={relative} text="How far behind is {relative.title}?"/>
      some(bearings) => if bearings.is_empty() {
        <Caption relative={relative} text="Nothing fits {relative.title} at that delay"/>
      }
    }
  </g>
}

view Caption(relative: Relative, text: Str) {
  <path id="caption-{relative.name}" fill="none" d={polar.arc(-5.0, 5.0, radius(relative) - 5.0)}/>
  <text class="caption">
    <textPath href="#caption-{relative.name}" startOffset="50%">{text}</textPath>
  </text>
}
