// The turns that are left, and a line of advice. The advice goes by the player's own notes, so it
// can be as wrong as they are.
import ../play
import ../rules/family { Relative }
import ./hint { NeighborsHint }

pub view Coach() {
  <div class="coach">
    <h2>{countdown(play.roof.weather.airtime - play.current.log.size)}</h2>
    <div class="words" role="status">
      if play.hint is some(given) { <NeighborsHint hint={given}/> } else { <p>{advice()}</p> }
    </div>
  </div>
}

// A hint takes the advice's place, but only the advice warns of a guess that doesn't fit.
pub view DisplacedAdvice() {
  <div class="displaced" role="status">
    if play.hint is not none { <p>{advice()}</p> }
  </div>
}

fn countdown(turns_left: Int) -> Text {
  turns = turns_left.abs().with_noun("turn", "turns")
  if turns_left > 0 { return "The shows start in {turns}" }
  if turns_left < 0 { return "The shows started {turns} ago" }
  "Bolt it now to be in time"
}

fn advice() -> Text {
  if play.current.log.is_empty() {
    return "Find a heading that gives all three a picture. They'll shout after every turn, but "
      + "each is 1 to {play.roof.weather.longest_delay} turns behind."
  }

  if Relative.all.filter_map(who => contradiction(who)).first() is some(warning) { return warning }
  if play.promising is some(gold) {
    if gold.is_empty() {
      return "No heading is in reach of all three pins, so one of them is wrong."
    }

    if gold.has(play.current.heading()) {
      return "If your pins are right, this is the spot. Bolt it!"
    }

    return "If your pins are right, the gold suits everyone. Turn there, and then bolt it."
  }

  if Relative.all.any(who => play.notes.get(who).delay is none) { return delay_advice() }
  if Relative.all.first_where(who => is_ready_to_pin(who)) is some(who) {
    return "Only one place fits {who.title}'s shouts. Press it on the ring to pin the transmitter."
  }

  "The lit parts are where a transmitter could be. Aim so that the dashed line splits them, and turn."
}

fn contradiction(relative: Relative) -> Text? {
  possible = try play.possible_bearings(play.current, relative)
  if possible.is_empty() {
    return "No transmitter could explain {relative.title}'s shouts at that delay. Try another."
  }

  if possible.has(try play.notes.get(relative).pin) { return none }
  "{relative.title}'s pin doesn't fit the shouts. Move it to a lit place, or try another delay."
}

fn delay_advice() -> Text {
  if play.roof.weather == :calm {
    tip = "Keep turning, and use + in the log to slide each column up into line."
    if first_turn(:move) is some(turn) and has_reached_everyone(turn) { return tip }
    return "They'll say “Same” until your first move reaches them. {tip}"
  }

  if first_turn(:hold) is some(turn) {
    tip = "Use + in the log to slide each column up, until a “Same” is beside your hold."
    if has_reached_everyone(turn) { return tip }
    return "{tip} It may not have come yet."
  }

  "Those shouts are about earlier moves. Hold it once, and see how late each of them says “Same”."
}

type TurnKind = hold | move

fn first_turn(kind: TurnKind) -> Int? {
  path = play.current.path
  for step in play.current.drift_size()..path.size {
    is_hold = path[step] == path[step - 1]
    if is_hold == (kind == :hold) { return play.current.turn_at(step) }
  }

  none
}

fn has_reached_everyone(turn: Int) -> Bool {
  play.current.log.size >= turn + play.roof.weather.longest_delay
}

fn is_ready_to_pin(relative: Relative) -> Bool {
  play.notes.get(relative).pin is none and play.possible_bearings(play.current, relative)?.size == 1
}
