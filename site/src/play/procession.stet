// Where the beadle and the children have got to on a walk, and where they're going.
import ../rules/walk { Walk }

// They gather a little before the start, so that the first landmark doesn't come as a surprise.
const lead_in = 70.0
const lead_out = 50.0

// Paces are in map units a second.
const slowest_pace = 20.0
const briskest_pace = 110.0
const hurrying_pace = 520.0

// A press often comes a moment late, so a landmark stays in hand for a little longer than is fair.
const grace = 5.0

// For the same reason, going home takes at least this many seconds. Until then the years can't
// pass.
const shortest_way_home = 1.0

pub type Heading = gathering | halted | strolling | bound_for(stop: Int) | homeward

pub data Procession {
  along: F64 = -lead_in,
  heading: Heading = :gathering,
  seconds_homeward: F64 = 0.0,
}

// Where a walk is taken up, which is at the last strike if it has any.
pub fn Procession.new(walk: Walk) -> Procession {
  last = walk.strikes.last() else return Procession {}
  heading = if walk.strikes_left() == 0 { Heading.homeward } else { Heading.halted }
  Procession { along: along_of(walk, last.stop), heading }
}

pub fn halted_at(walk: Walk, stop: Int) -> Procession {
  Procession { along: along_of(walk, stop), heading: :halted }
}

fn along_of(walk: Walk, stop: Int) -> F64 { F64(walk.stops[stop].along) }

fn end_of(walk: Walk) -> F64 { F64(walk.stops.last()?.along else 0) + lead_out }

fn nearest_stop(walk: Walk, along: F64) -> Int? {
  gaps = walk.stops.map(stop => (F64(stop.along) - along).abs())
  gaps.find(try gaps.min())
}

pub fn Procession.is_home(self, walk: Walk) -> Bool {
  @heading == :homeward and @along >= end_of(walk) and @seconds_homeward >= shortest_way_home
}

pub fn Procession.is_moving(self, walk: Walk) -> Bool {
  match @heading {
    :gathering | :halted => false
    :strolling => true
    :bound_for(stop) => stop < walk.stops.size and @along != along_of(walk, stop)
    :homeward => not @is_home(walk)
  }
}

// The stop that a strike would land on.
pub fn Procession.stop_in_hand(self, walk: Walk) -> Int? {
  match @heading {
    :gathering | :homeward => none
    :bound_for(stop) => if stop < walk.stops.size { stop } else { none }
    :halted | :strolling => nearest_stop(walk, @along - grace)
  }
}

pub fn Procession.advance(edit self, walk: Walk, seconds: F64) {
  if not @is_moving(walk) { return }
  match @heading {
    :bound_for(stop) => @move_toward(along_of(walk, stop), hurrying_pace * seconds)
    :homeward => {
      @move_toward(end_of(walk), hurrying_pace * seconds)
      @seconds_homeward += seconds
    }
    else => {
      @move_toward(end_of(walk), strolling_pace(walk, @along) * seconds)
      if @along >= end_of(walk) { @heading = :homeward }
    }
  }
}

// They linger at each landmark, and step out between them.
fn strolling_pace(walk: Walk, along: F64) -> F64 {
  stop = nearest_stop(walk, along) else return briskest_pace
  min(slowest_pace + 1.8 * (along_of(walk, stop) - along).abs(), briskest_pace)
}

fn Procession.move_toward(edit self, goal: F64, most: F64) {
  @along = goal.clamp(@along - most, @along + most)
}

// They can double back, but only to a stop that could still be struck.
pub fn can_visit(walk: Walk, stop: Int) -> Bool {
  walk.strikes_left() > 0 and walk.first_open_stop() <= stop < walk.stops.size
}

pub fn Procession.make_for(edit self, walk: Walk, stop: Int) {
  if can_visit(walk, stop) {
    self = Procession { along: @along, heading: :bound_for(stop) }
  }
}

pub fn Procession.previous_stop(self, walk: Walk) -> Int {
  if @heading == :homeward { walk.stops.size - 1 } else { (@stop_in_hand(walk) else 0) - 1 }
}

pub fn Procession.make_for_next(edit self, walk: Walk) {
  if @heading == :homeward { return }
  next = (@stop_in_hand(walk) else -1) + 1
  @heading = if can_visit(walk, next) { :bound_for(next) } else { :homeward }
}

pub fn Procession.halt_or_walk_on(edit self) {
  match @heading {
    :strolling => @heading = :halted
    :homeward => {}
    else => @heading = :strolling
  }
}

// They wait while a stone's place is chosen. If they were going home, that takes its time again.
pub fn Procession.wait_for_stone(edit self) {
  if @heading == :strolling { @heading = :halted }
  @seconds_homeward = 0.0
}

// Called after a strike, which can land while they're still hurrying to its stop.
pub fn Procession.follow_strike(edit self, walk: Walk) {
  last = walk.strikes.last() else return
  if @heading is :bound_for(_) { @along = along_of(walk, last.stop) }
  if walk.strikes_left() == 0 { @heading = :homeward }
}
