// Looking back over a finished game. A step is a position in the aerial's path.
import ./play
import ./rules/compass { Heading }

const step_time = 800ms

var rewound_to: Int? = none

pub live last_step = play.current.path.size - 1
pub live step = min(@rewound_to else @last_step, @last_step)
pub live path_so_far: List<Heading> = play.current.path[..=@step]
pub live seen_so_far = play.current.as_of(max(play.current.turn_at(@step), 0))

// The dial draws the aerial at this step, so only a finished game may be rewound.
tested claim play.current.is_bolted() or @step == @last_step

task forget_place {
  // Clearing the browser's saves starts a game afresh on the same roof.
  restart on play.roof, play.current.is_bolted()

  run.stop()
  @rewound_to = none
}

pub action run() {
  skip if running

  if @step == @last_step { @rewound_to = 0 }
  while @step < @last_step {
    await sleep(step_time)
    @rewound_to = @step + 1
  }
}

pub fn go_to(step: Int) {
  run.stop()
  @rewound_to = step
}
