// The head of a relative's column in the log, where the player notes their guesses.
import icons { Icon }
import ../play
import ../rules/family { Relative }

pub view Guesses(relative: Relative) {
  live note = play.notes.get(relative)

  <div class="guesses {relative.name}">
    <h3>{relative.title}</h3>
    <div class="stepper">
      <button
        aria-label="{relative.title} is less far behind"
        disabled={@note.delay is none}
        on.click={play.adjust_delay(relative, -1)}
      >
        <Icon name={icons.minus}/>
      </button>
      <output>
        if @note.delay is some(delay) { "{delay}" } else { "?" }
      </output>
      <button
        aria-label="{relative.title} is further behind"
        disabled={@note.delay == play.roof.weather.longest_delay}
        on.click={play.adjust_delay(relative, 1)}
      >
        <Icon name={icons.plus}/>
      </button>
    </div>
  </div>
}
