// Moves the procession round this walk, by the rules in procession.stet.
import ../rules/geometry { Point }
import ../rules/route
import ./current
import ./placing
import ./procession { Procession, can_visit, halted_at }

pub var procession = after_last_move()

// How far the walk has got. Choosing a stone's place can interrupt any of the others. They turn
// homeward after the last stop or the eighth strike, and the years can pass once they have arrived.
pub type Phase = gathering | among_the_stops | choosing | homeward(has_arrived: Bool)

pub live phase: Phase = match @procession.heading {
  _ if placing.is_choosing => :choosing
  :gathering => :gathering
  :homeward => :homeward(@procession.is_home(current.walk))
  else => :among_the_stops
}

pub live is_strolling = @procession.heading == :strolling

// Even from home, they can go back for as long as a stop could still be struck.
pub live can_go_back = can_visit(current.walk, @procession.previous_stop(current.walk))

// Whether there's no landmark to strike, and the walk is waiting for "Set out" or for "Let 25 years
// pass". That button then takes the focus.
pub live is_waiting = @phase == :gathering or (@phase == :homeward(true) and not @can_go_back)

task keep_walking {
  run while not placing.is_choosing and @procession.is_moving(current.walk)

  var last_frame = await Window.next_frame()
  loop {
    now = await Window.next_frame()

    // A hidden tab gets no frames, so a long gap counts as a short one.
    @procession.advance(current.walk, min(now - last_frame, 100.0) / 1000.0)
    last_frame = now
  }
}

// Where the game's last move leaves the procession. If that took back a strike, it's at that stop.
fn after_last_move() -> Procession {
  stop = current.stop_taken_back() else return Procession(current.walk)
  halted_at(current.walk, stop)
}

pub fn return_to_last_move() { @procession = after_last_move() }
pub fn follow_strike() { @procession.follow_strike(current.walk) }
pub fn wait_for_stone() { @procession.wait_for_stone() }

// Where they are on the map. They gather before the start, which counts as being at it.
pub fn place() -> Point {
  route.position(current.walk.border, max(@procession.along, 0.0)).rounded()
}

pub fn halt() {
  if @is_strolling { halt_or_walk_on() }
}

pub fn halt_or_walk_on() { @procession.halt_or_walk_on() }
pub fn make_for(stop: Int) { @procession.make_for(current.walk, stop) }
pub fn go_to_next() { @procession.make_for_next(current.walk) }
pub fn go_back() { make_for(@procession.previous_stop(current.walk)) }
