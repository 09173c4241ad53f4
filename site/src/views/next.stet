// What to do once a game is over.
import icons { Icon }
import ../address
import ../play
import ../rules/awards { Award }
import ../rules/generator { Roof, Weather }
import ./share

pub view NextSteps() {
  live harder = Weather.all.get(Int(play.roof.weather) + 1)

  <div class="next">
    <button on.click={copy_result()}><Icon name={icons.share_2}/>"Copy result"</button>
    if play.earned.has(:pictures) and @harder is some(weather) {
      <a class="button primary" href={address.link(Roof { ..play.roof, weather })}>
        "Next: {weather.title}"
      </a>
    } else {
      <button class="primary" on.click={play.visit_random_roof()}>"Try another roof"</button>
    }
  </div>
}

// The result leaves out the heading, so that it spoils nothing for whoever follows its link.
action copy_result() {
  skip if running

  stars = Award.all.map(award => if play.earned.has(award) { "★" } else { "☆" }).join("")
  hints = if play.hint_count > 0 {
    ", with {play.hint_count.with_noun("hint", "hints")}"
  } else {
    ""
  }

  result = """
    Better, Worse, Hold It: roof {play.roof.number}, {play.roof.weather.name}
    {stars} in {play.current.log.size.with_noun("turn", "turns")}{hints}
    {address.full_link(play.roof)}
    """

  await share.copy_text(result, "Copied, with a link to this roof.")
}
