// The buttons under the dial.
import icons { Icon }
import widgets/dialog
import widgets/toasts
import ../play
import ../rules/compass

pub action ask_to_bolt() {
  skip if running

  var detail = "That's final. You'll climb down and see their screens."
  if play.is_aiming {
    detail =
      "You've aimed at {compass.label(play.aim)}, but haven't turned there. Bolting is final."
  }

  heading = play.current.heading()
  question = "Bolt the aerial at {compass.label(heading)}?"
  if not await dialog.confirm(question, detail: detail, accept: "Bolt it", decline: "Not yet") {
    return
  }

  match play.bolt_at(heading) {
    :done => {}
    :already_bolted => toasts.show("The aerial was already bolted in another tab.")
    :moved => toasts.show("The aerial has moved, so it wasn't bolted.")
  }
}

pub view Controls() {
  <div class="controls">
    <div class="aiming">
      <button aria-label="Aim counterclockwise" on.click={play.nudge_aim(-1)}>
        <Icon name={icons.rotate_ccw}/>
      </button>
      <button class="primary" disabled={not play.is_aiming} on.click={play.turn()}>
        if play.is_aiming { "Turn to {compass.label(play.aim)}" } else { "Drag the aerial to aim" }
      </button>
      <button aria-label="Aim clockwise" on.click={play.nudge_aim(1)}>
        <Icon name={icons.rotate_cw}/>
      </button>
    </div>
    <button on.click={if event.click_count <= 1 { play.hold() }}>
      <Icon name={icons.hand}/>"Hold it"
    </button>
    <button on.click={play.ask_neighbor()}><Icon name={icons.ear}/>"Ask the neighbor"</button>
    <button on.click={ask_to_bolt()}>
      <Icon name={icons.wrench}/>
      "Bolt it at {compass.label(play.current.heading())}"
    </button>
  </div>
}
