// The head of a relative's column in the log, where the player notes their guesses.
import icons { Icon }
import ../play
import ../rules/compass
import ../rules/family { Relative }

pub view Guesses(relative: Relative) {
  live note = play.notes.get(relative)

  <div class="guesses {relative.name}">
    <h3>{relative.title}</h3>
    if play.current.finished is some(game) {
      truth = game.viewer(relative)
      <Answer guess={@note.delay.map(turns => "{turns}")} truth="{truth.delay}"/>
      <Answer
        guess={@note.pin.map(pin => compass.label(pin))}
        truth={compass.label(truth.transmitter.bearing)}
      />
    } else {
      <DelayStepper relative={relative}/>
      <PinPicker relative={relative}/>
    }
  </div>
}

view DelayStepper(relative: Relative) {
  live delay = play.notes.get(relative).delay

  <div class="stepper">
    <button
      aria-label="{relative.title} is less far behind"
      disabled={@delay is none}
      on.click={play.adjust_delay(relative, -1)}
    >
      <Icon name={icons.minus}/>
    </button>
    <output>
      if @delay is some(turns) { "{turns}" } else { "?" }
    </output>
    <button
      aria-label="{relative.title} is further behind"
      disabled={@delay == play.roof.weather.longest_delay}
      on.click={play.adjust_delay(relative, 1)}
    >
      <Icon name={icons.plus}/>
    </button>
  </div>
}

// This says in words what the relative's ring shows, and lets a keyboard place the pin.
view PinPicker(relative: Relative) {
  live possible = play.possible_bearings(play.current, relative) else []

  <select
    aria-label="{relative.title}'s transmitter"
    value={play.notes.get(relative).pin}
    on.change={play.place_pin(relative, value)}
  >
    <option value="">"?"</option>
    for bearing in compass.all_headings {
      <option value={bearing}>
        {compass.label(bearing)}
        if @possible.has(bearing) { " fits" }
      </option>
    }
  </select>
}

view Answer(guess: Text?, truth: Str) {
  <p class="answer">
    if guess is some(wrong) and wrong != truth { <del>{wrong}</del> " " }
    <b>{truth}</b>
    if guess == truth { " ✓" }
  </p>
}
