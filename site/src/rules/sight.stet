// All that the page is told about a game. Until the aerial is bolted, that leaves out the delays
// and the bearings, so no view can let them slip.
import ./compass { Heading }
import ./family { Relative, Trio }
import ./game { Game }
import ./generator { Roof, generate }
import ./progress { Progress }
import ./reception { Reach, Shout }

// The reaches are no secret, since a pin's arc shows them. `finished` is the whole game, answers
// and all, once the aerial is bolted.
pub type Sight {
  pub readonly path: List<Heading>,
  pub readonly log: List<Trio<Shout>>,
  pub readonly reaches: Trio<Reach>,
  pub readonly finished: Game?,
}
  claim @log.size < @path.size

pub fn Sight.new(game: Game) -> Sight {
  claim identical(result.path, game.path) and identical(result.log, game.log)
  claim every who: Relative {
    result.reaches.get(who) == game.viewer(who).transmitter.reach
  }

  claim identical(result.finished, if game.is_bolted { some(game) } else { none })

  Trio { gran, dad, pip } = game.neighborhood.viewers
  Sight {
    path: game.path,
    log: game.log,
    reaches: Trio {
      gran: gran.transmitter.reach,
      dad: dad.transmitter.reach,
      pip: pip.transmitter.reach,
    },
    finished: if game.is_bolted { game } else { none },
  }
}

// Two unbolted games with the same moves, shouts and reaches look exactly alike, whatever their
// delays and bearings.
pub proof fn keeps_the_secret(one: Game, other: Game) {
  require not one.is_bolted and not other.is_bolted
  require one.path == other.path and one.log == other.log
  require every who: Relative {
    one.viewer(who).transmitter.reach == other.viewer(who).transmitter.reach
  }

  claim identical(Sight(one), Sight(other))
}

// The page shows a game as over just when it's bolted, and gives each move the number of its turn.
pub proof fn tells_the_turns(game: Game, turn: Size) {
  spec seen = Sight(game)
  spec drift_size = game.neighborhood.drift.size
  claim seen.is_bolted() == game.is_bolted
  claim seen.drift_size() == drift_size and seen.turn_at(drift_size - 1 + turn) == turn
}

// However far a guess slides the shouts up the log, the first still has a move to be beside.
pub proof fn no_guess_hides_a_shout(saved: Progress, roof: Roof, relative: Relative) {
  claim (saved.notes_in(roof.weather).get(relative).delay else 0) < look(saved, roof).drift_size()
}

// This is the page's only way to a roof's neighborhood, as app.stet claims.
pub fn look(saved: Progress, roof: Roof) -> Sight {
  claim never panics
  claim identical(result, Sight(saved.resume(generate(roof))))

  Sight(saved.resume(generate(roof)))
}

pub fn Sight.is_bolted(self) -> Bool { @finished is not none }

pub fn Sight.heading(self) -> Heading {
  claim @path.last() == result

  @path[@path.size - 1]
}

// Counts the positions that the aerial had before the player's first turn.
pub fn Sight.drift_size(self) -> Int { @path.size - @log.size }

// The aerial's heading after each of the player's turns.
pub fn Sight.turns(self) -> List<Heading> { @path[@drift_size()..] }

// Gives the turn, counting from 1, that led to a step of the path. It's 0 or less for the drift.
pub fn Sight.turn_at(self, step: Int) -> Int { step + 1 - @drift_size() }

// What the player had seen and heard by the end of an earlier turn.
pub fn Sight.as_of(self, turn: Int) -> Sight {
  require 0 <= turn <= @log.size
  claim result.path == @path[..@drift_size() + turn] and result.log == @log[..turn]
  claim result.reaches == @reaches

  Sight {
    path: @path[..@drift_size() + turn],
    log: @log[..turn],
    reaches: @reaches,
    finished: none,
  }
}
