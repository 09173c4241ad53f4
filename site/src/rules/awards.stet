// The four stars that a bolted aerial can earn.
import ./compass { gap }
import ./family { Relative, Trio }
import ./game { Game }
import ./generator { Roof, generate }
import ./neighborhood { suits_everyone }
import ./notes { Note }
import ./progress { Progress }
import ./sight { look }

pub table Award | title: Str {
  pictures      | "Three pictures"
  in_time       | "In time for the shows"
  delays        | "Every delay right"
  pins          | "Every pin right"
}

pub fn Award.is_earned(self, game: Game, notes: Trio<Note>, airtime: Int) -> Bool {
  spec viewers = game.neighborhood.viewers
  spec is_won = every who: Relative {
    transmitter = viewers.get(who).transmitter
    gap(game.heading(), transmitter.bearing) <= transmitter.reach
  }

  // A star shown any earlier would give the answer away.
  claim if result { game.is_bolted }
  claim if game.is_bolted {
    result == match self {
      :pictures => is_won
      :in_time => is_won and game.log.size <= airtime
      :delays => every who: Relative { notes.get(who).delay == viewers.get(who).delay }
      :pins => every who: Relative { notes.get(who).pin == viewers.get(who).transmitter.bearing }
    }
  }

  if not game.is_bolted { return false }
  has_pictures = suits_everyone(game.neighborhood.viewers, game.heading())
  match self {
    :pictures => has_pictures
    :in_time => has_pictures and game.log.size <= airtime
    :delays => Relative.all.all(who => notes.get(who).delay == game.viewer(who).delay)
    :pins => Relative.all.all(who => notes.get(who).pin == game.viewer(who).transmitter.bearing)
  }
}

// A roof's stars go by its own game, the player's own guesses and its own weather's airtime.
pub fn earned_on(saved: Progress, roof: Roof) -> List<Award> {
  spec guesses = saved.notes_in(roof.weather)
  claim every award: Award {
    result.has(award)
      == award.is_earned(saved.resume(generate(roof)), guesses, roof.weather.airtime)
  }

  game = look(saved, roof).finished else return []
  notes = saved.notes_in(roof.weather)
  Award.all.filter(award => award.is_earned(game, notes, roof.weather.airtime))
}
