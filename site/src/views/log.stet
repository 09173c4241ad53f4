// The notebook: a column of the aerial's moves, and beside it a paper strip of each relative's
// shouts.
import ../layout
import ../play
import ../replay
import ../rules/compass
import ../rules/family { Relative }
import ./guesses { Guesses }

// The moves that the aerial made before the player's first turn have rows too.
live early_rows = play.current.drift_size() - 1

pub view Notebook() {
  task follow_newest_turn {
    run while not play.current.is_bolted()
    restart on play.current.path

    await next_draw()

    // In a narrower window, log.css doesn't let the log scroll, so this would move the whole page.
    if layout.is_wide() { Window.scroll_into_view("newest-move") }
  }

  <section
    class="notebook light"
    class.open={not play.current.is_bolted()}
    aria-label="Log"
    style.--early-rows={@early_rows}
  >
    <div class="heads">
      <div class="legend"><h2>"Log"</h2><span>"Turns behind"</span><span>"Transmitter"</span></div>
      for relative in Relative.all { <Guesses relative={relative}/> }
    </div>
    <p class="origin early"><small>"from "</small>{compass.label(play.current.path[0])}</p>
    <div class="rows">
      <Moves/>
      for relative in Relative.all { <Strip relative={relative}/> }
    </div>
  </section>
}

view Moves() {
  live path = play.current.path

  <ol class="moves" aria-label="The aerial's moves">
    for step in 1..@path.size {
      is_still = @path[step] == @path[step - 1]
      heading = compass.label(@path[step])
      turn = play.current.turn_at(step)
      is_on_screen = play.current.is_bolted() and step == replay.step
      <li
        id={if step == @path.size - 1 { "newest-move" }}
        class="move"
        class.early={turn < 1}
        class.late={turn > play.roof.weather.airtime}
        aria-current={if is_on_screen { "step" }}
      >
        if turn >= 1 {
          <small>"{turn} "</small>
          if is_still { <b>"hold"</b> } else { {heading} }
        } else {
          <small>"wind "</small>
          if is_still { "still" } else { {heading} }
        }
      </li>
    }
    for turn in play.current.log.size + 1..=play.roof.weather.airtime
        if not play.current.is_bolted() {
      <li class="unplayed" aria-hidden="true"><small>{turn}</small></li>
    }
  </ol>
}

// Sliding a strip up by the right delay puts each shout beside the move that it's about.
view Strip(relative: Relative) {
  live lift = play.shown_notes.get(relative).delay else 0

  <ol style.--lift={@lift} class="strip {relative.name}" aria-label="{relative.title}'s shouts">
    for turn, shouts in play.current.log key turn {
      shout = shouts.get(relative)
      <li class="shout {shout.name}"><small>"{turn + 1} "</small>{shout.word}</li>
    }
    for ahead in 1..=@lift {
      <li class="awaited">
        <small>"{play.current.log.size + ahead} "</small>
        if play.current.is_bolted() { "unsaid" } else { "to come" }
      </li>
    }
  </ol>
}
