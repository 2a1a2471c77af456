// Looking back over a finished game.
import ../rules/landmarks { last_generation }
import ../rules/survey { survey }
import ./current
import ./session

// The generation that the final map shows.
pub var generation: Int = last_generation

pub live entries = survey(current.game, current.land.holdings)

pub fn show(chosen: Int) {
  run_through.stop()
  @generation = chosen
}

pub action run_through() {
  restart if running

  for next in 0..=last_generation {
    @generation = next
    await sleep(800ms)
  }
}

task begin_at_the_end {
  restart on session.stage, current.parish

  show(last_generation)
}
