// What to do once a game is over.
import browser
import icons { Icon }
import widgets/toasts
import ../address
import ../play
import ../rules/awards { Award }
import ../rules/generator { Roof, Weather }

pub view NextSteps() {
  live harder = Weather.all.get(Int(play.roof.weather) + 1)

  <div class="next">
    <button on.click={copy_result()}><Icon name={icons.share_2}/>"Copy result"</button>
    if play.earned.has(:pictures) and @harder is some(weather) {
      <a class="button primary" href={address.link(Roof { ..play.roof, weather })}>
        "Next: {weather.title}"
      </a>
    } else {
      <button class="primary" on.click={play.visit_random_roof()}>"Try another roof"</button>
    }
  </div>
}

// The result leaves out the heading, so that it spoils nothing for whoever follows its link.
action copy_result() {
  skip if running

  stars = Award.all.map(award => if play.earned.has(award) { "★" } else { "☆" }).join("")
  hints = if play.hint_count > 0 {
    ", with {play.hint_count.with_noun("hint", "hints")}"
  } else {
    ""
  }

  result = """
    Better, Worse, Hold It: roof {play.roof.number}, {play.roof.weather.name}
    {stars} in {play.current.log.size.with_noun("turn", "turns")}{hints}
    {window.location.origin}{window.location.pathname}{address.link(play.roof)}
    """

  if await Clipboard.write(result) {
    toasts.show("Copied, with a link to this roof.", kind: :success)
  } else {
    toasts.show("This browser wouldn't copy it.", kind: :error)
  }
}
