// One evening on the roof: where the aerial has pointed, and all that's been shouted about it.
import ./compass { Heading }
import ./family { Relative, Trio }
import ./neighborhood { Neighborhood, Viewer }
import ./reception { Shout }

// `path` is every position that the aerial has had, starting with its drift. `log` has the three
// shouts that followed each of the player's turns.
pub type Game {
  pub readonly neighborhood: Neighborhood,
  pub readonly path: List<Heading>,
  pub readonly log: List<Trio<Shout>>,
  pub readonly is_bolted: Bool,
}
  // Every turn has its shouts.
  claim @path.size == @neighborhood.drift.size + @log.size
  // Every shout truthfully compares two consecutive positions, that relative's delay ago.
  claim every turn in 0..@log.size {
    every relative: Relative {
      viewer = @neighborhood.viewers.get(relative)
      seen = @neighborhood.drift.size + turn - viewer.delay
      @log[turn].get(relative) == viewer.transmitter.compare(@path[seen - 1], @path[seen])
    }
  }

pub fn Game.new(neighborhood: Neighborhood) -> Game {
  Game { neighborhood, path: neighborhood.drift, log: [], is_bolted: false }
}

pub fn Game.heading(self) -> Heading {
  claim @path.last() == result

  @path[@path.size - 1]
}

pub fn Game.viewer(self, relative: Relative) -> Viewer { @neighborhood.viewers.get(relative) }

// Takes a turn. Turning to the present heading holds the aerial still.
pub fn Game.turn_to(edit self, heading: Heading) {
  claim if old @is_bolted { identical(self, old self) } else { @path == old @path + [heading] }

  // No shout is dropped or changed, and the delays stay fixed.
  claim @log[..old @log.size] == old @log
  claim identical(@neighborhood, old @neighborhood)

  if @is_bolted { return }
  @path.push(heading)
  Trio { gran, dad, pip } = @neighborhood.viewers
  @log.push(Trio { gran: shout(gran, @path), dad: shout(dad, @path), pip: shout(pip, @path) })
}

pub fn Game.bolt(edit self) {
  claim identical(self, Game { ..old self, is_bolted: true })

  @is_bolted = true
}

fn shout(viewer: Viewer, path: [Heading]) -> Shout {
  seen = path.size - 1 - viewer.delay
  viewer.transmitter.compare(path[seen - 1], path[seen])
}
