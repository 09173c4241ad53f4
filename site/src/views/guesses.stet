// The head of a relative's column in the log, where the player notes their guesses.
import icons { Icon }
import ../play
import ../rules/compass
import ../rules/family { Relative }

pub view Guesses(relative: Relative) {
  live note = play.notes.get(relative)
  live possible = play.possible_bearings(relative) else []

  <div class="guesses {relative.name}">
    <h3>{relative.title}</h3>
    <div class="stepper">
      <button
        aria-label="{relative.title} is less far behind"
        disabled={@note.delay is none}
        on.click={play.adjust_delay(relative, -1)}
      >
        <Icon name={icons.minus}/>
      </button>
      <output>
        if @note.delay is some(delay) { "{delay}" } else { "?" }
      </output>
      <button
        aria-label="{relative.title} is further behind"
        disabled={@note.delay == play.roof.weather.longest_delay}
        on.click={play.adjust_delay(relative, 1)}
      >
        <Icon name={icons.plus}/>
      </button>
    </div>
    <select
      aria-label="{relative.title}'s transmitter"
      value={@note.pin}
      on.change={play.place_pin(relative, value)}
    >
      <option value="">"?"</option>
      for bearing in 0..compass.notches {
        <option value={bearing}>
          {compass.label(bearing)}
          if @possible.has(bearing) { " fits" }
        </option>
      }
    </select>
  </div>
}
