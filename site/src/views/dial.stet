// The compass on which the player aims the aerial.
import ../play
import ../replay
import ../rules/compass { Heading, half_circle, notches }
import ../rules/family { Relative }
import ./aerial { Aerial }
import ./polar { Point }
import ./rings { Ring }
import ./share { CopyGameLink }

const face_radius = 124.0
const label_radius = 239.0

pub view Dial() {
  <div class="dial">
    <svg viewBox="-255 -255 510 510" aria-hidden="true">
      <circle class="face" r={face_radius}/>
      <Markings/>
      for relative in Relative.all { <Ring relative={relative}/> }
      <SweetSpot headings={play.promising else []}/>
      if play.is_aiming { <Question from={play.current.heading()} to={play.aim}/> }
      <Aerial degrees={polar.wound_degrees(replay.path_so_far)}/>
      <circle class="hub" r="8"/>
    </svg>
    if not play.current.is_bolted() { <Knob/><CopyGameLink/> }
  </div>
}

view Markings() {
  for heading in compass.all_headings {
    <path class="tick" d="M 0 {-face_radius} v 7" transform="rotate({compass.degrees(heading)})"/>
    if heading % 2 == 0 {
      Point { x, y } = polar.point(F64(heading), label_radius)
      <text class="marking" x={x} y={y}>{compass.label(heading)}</text>
    }
  }
}

view SweetSpot(headings: [Heading]) {
  for heading in headings {
    <path
      class="sweet"
      data-degrees={compass.degrees(heading)}
      d={polar.wedge(F64(heading) - 0.47, F64(heading) + 0.47, face_radius)}
    />
  }
}

// A move asks each relative which half of the compass their transmitter is in.
view Question(from: Heading, to: Heading) {
  live swing = compass.swing(from, to)
  live halfway = F64(from) + F64(@swing) / 2.0
  live onward = F64(if @swing > 0 { half_circle } else { -half_circle })

  <path class="half better" d={polar.wedge(@halfway, @halfway + @onward, face_radius)}/>
  <path class="half worse" d={polar.wedge(@halfway, @halfway - @onward, face_radius)}/>
  <path
    class="divide"
    d="M {polar.coordinates(@halfway, 222.0)} L {polar.coordinates(@halfway, -222.0)}"
  />
  <g class="aim" transform="rotate({compass.degrees(to)})">
    <path d="M 0 0 V -98"/>
    <circle cy="-108" r="10"/>
  </g>
}

// This lies over the dial's face, and takes the drags.
view Knob() {
  var is_held = false

  fn follow(event: PointerEvent) {
    from_middle = Point { x: event.x - event.width / 2.0, y: event.y - event.height / 2.0 }
    play.aim_at(polar.nearest_heading(from_middle))
  }

  <div
    id="knob"
    class="knob"
    role="slider"
    tabindex="0"
    aria-label="Aim"
    aria-valuemin="0"
    aria-valuemax={compass.degrees(notches - 1)}
    aria-valuenow={compass.degrees(play.aim)}
    on.keydown.enter={play.turn()}
    on.keydown.up.prevent={play.nudge_aim(1)}
    on.keydown.down.prevent={play.nudge_aim(-1)}
    on.pointerdown={
      @is_held = event.button == 0
      if @is_held { follow(event) }
    }
    on.pointermove={if @is_held { follow(event) }}
    on.pointerup={@is_held = false}
    on.pointercancel={
      @is_held = false
      play.cancel_aim()
    }
  ></div>
}
