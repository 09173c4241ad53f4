// How the evening went.
import icons { Icon }
import ../play
import ../rules/awards { Award }
import ../rules/compass
import ../rules/family { Relative }
import ../rules/fits
import ../rules/game { Game }
import ../rules/neighborhood { sweet_spot }

pub view Verdict(game: Game) {
  <section class="verdict">
    <h2 tabindex="-1" autofocus>{headline(game)}</h2>
    <p class="summary">{summary(game)}</p>
    <p class="hindsight">
      <span>
        if fits.first_safe_turn(play.current) is some(turn) {
          "A safe heading could be known after turn {turn}."
        } else {
          "No heading was safe yet."
        }
      </span>
      if fits.was_lucky(game) { " " <span>"That was lucky!"</span> }
      if play.hint_count > 0 {
        " " <span>"You had {play.hint_count.with_noun("hint", "hints")}."</span>
      }
    </p>
    <ul>
      for award in Award.all {
        is_earned = play.earned.has(award)
        <li class.earned={is_earned}>
          <span role="img" aria-label={if is_earned { "Earned" } else { "Missed" }}>
            <Icon name={icons.star}/>
          </span>
          {award.title}
        </li>
      }
    </ul>
  </section>
}

fn headline(game: Game) -> Text {
  snowed_in =
    Relative.all.filter(who => not game.viewer(who).transmitter.is_watchable(game.heading()))
  match snowed_in {
    [] => "Everyone has a picture!"
    [one] => "{one.title} is watching snow."
    [one, other] => "{one.title} and {other.title} are watching snow."
    else => "Snow on every channel."
  }
}

fn summary(game: Game) -> Text {
  bolted =
    "Bolted at {compass.label(game.heading())} after {game.log.size.with_noun("turn", "turns")}"
  misses = sweet_spot(game.neighborhood.viewers).map(winner => compass.gap(winner, game.heading()))
  miss = misses.min() else panic("every neighborhood can be won")
  if miss == 0 { "{bolted}." } else { "{bolted}, {compass.label(miss)} from the gold." }
}
