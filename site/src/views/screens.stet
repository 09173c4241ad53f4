// The three televisions, and every picture that each of them had.
import icons { Icon }
import ../play
import ../replay
import ../rules/compass
import ../rules/family { Relative }
import ../rules/game { Game }
import ../rules/neighborhood { Delay, Viewer }
import ./picture { Picture }

pub view Screens(game: Game) {
  <section class="screens" aria-label="Their screens">
    for relative in Relative.all {
      <Television relative={relative} viewer={game.viewer(relative)}/>
    }
  </section>
}

view Television(relative: Relative, viewer: Viewer) {
  live transmitter = viewer.transmitter
  live heading = play.current.path[replay.step]
  live signal = @transmitter.signal(@heading)

  <div class="television {relative.name}">
    <div class="cabinet" class.watchable={@transmitter.is_watchable(@heading)}>
      <Picture relative={relative} signal={@signal} is_moving={true}/>
      <p class="reading">
        if @transmitter.is_watchable(@heading) { "Picture" } else { "Snow" }
        ", {@signal}% signal"
      </p>
    </div>
    <div>
      <h3>"{relative.title}'s screen"</h3>
      <p class="remark">
        if replay.step == replay.last_step {
          "“{last_word(relative, @transmitter.is_watchable(@heading))}”"
        } else {
          {remark(relative, viewer.delay, replay.step)}
        }
      </p>
      <Filmstrip relative={relative} viewer={viewer}/>
    </div>
  </div>
}

// The frames aren't Tab stops, since the slider does the same job for a keyboard.
view Filmstrip(relative: Relative, viewer: Viewer) {
  live transmitter = viewer.transmitter

  <div class="filmstrip">
    for step, heading in play.current.path key step {
      signal = @transmitter.signal(heading)
      <button
        class="plain frame"
        class.watchable={@transmitter.is_watchable(heading)}
        tabindex="-1"
        aria-label="{relative.title}, {step_name(step)}: {signal}%"
        aria-current={if step == replay.step { "step" }}
        on.click={replay.go_to(step)}
      >
        <Picture relative={relative} signal={signal}/>
      </button>
    }
  </div>
}

pub view ReplayControls() {
  <div class="transport">
    <button on.click={if replay.run.running { replay.go_to(replay.step) } else { replay.run() }}>
      <Icon name={if replay.run.running { icons.pause } else { icons.play }}/>
      if replay.run.running { "Pause" } else { "Replay" }
    </button>
    <input
      type="range"
      aria-label="Moment"
      aria-valuetext={step_name(replay.step)}
      min="0"
      max={replay.last_step}
      value={replay.step}
      on.input={replay.go_to(value)}
    />
    <span class="moment">
      "{step_name(replay.step)}, {compass.label(play.current.path[replay.step])}"
    </span>
  </div>
}

fn step_name(step: Int) -> Text {
  turn = play.current.turn_at(step)
  if turn >= 1 { "Turn {turn}" } else { "Earlier" }
}

// Says what a relative made of the move to this step, and when the player heard.
fn remark(relative: Relative, delay: Delay, step: Int) -> Text {
  heard_on = play.current.turn_at(step) + delay
  if heard_on < 1 { return "You were still on the ladder." }
  shouts = play.current.log.get(heard_on - 1) else return "You bolted it before you heard."
  "“{shouts.get(relative).word}!” reached you on turn {heard_on}."
}

table last_word(relative: Relative, has_picture: Bool) -> Str {
  :gran | true  => "Offside! Is the man blind?"
  :gran | false => "They can't play in this blizzard."
  :dad  | true  => "I was just about to go up myself."
  :dad  | false => "Must be the plankton episode."
  :pip  | true  => "Three, two, one, liftoff!"
  :pip  | false => "Is that what space looks like?"
}
