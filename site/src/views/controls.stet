// The buttons under the dial.
import icons { Icon }
import ../play
import ../rules/compass

pub view Controls() {
  <div class="controls">
    <div class="aiming">
      <button aria-label="Aim counterclockwise" on.click={play.nudge_aim(-1)}>
        <Icon name={icons.rotate_ccw}/>
      </button>
      <button class="primary" disabled={not play.is_aiming} on.click={play.turn()}>
        if play.is_aiming { "Turn to {compass.label(play.aim)}" } else { "Drag the aerial to aim" }
      </button>
      <button aria-label="Aim clockwise" on.click={play.nudge_aim(1)}>
        <Icon name={icons.rotate_cw}/>
      </button>
    </div>
    <button on.click={play.hold()}><Icon name={icons.hand}/>"Hold it"</button>
  </div>
}
