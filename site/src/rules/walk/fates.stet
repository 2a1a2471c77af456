// What becomes of each struck spot, and the border that the survivors make.
part of walk

// A landmark that was struck, and the children who saw it.
pub data Spot { landmark: Landmark, witnesses: List<Child> }

pub type Fate = remembered | landmark_gone | forgotten

pub fn Walk.spot(self, strike: Strike) -> Spot {
  require 0 <= strike.stop < @stops.size
  claim result.landmark == @stops[strike.stop].landmark
  claim if strike.with_buns {
    result.witnesses == @children
  } else {
    result.witnesses == @children.filter(child => child.is_watching(@stops[strike.stop].along))
  }

  stop = @stops[strike.stop]
  witnesses = @children.filter(child => strike.with_buns or child.is_watching(stop.along))
  Spot { landmark: stop.landmark, witnesses }
}

// The chance that a spot survives, as a percentage, going only by what the player can know.
pub fn Spot.odds(self) -> Int {
  percentage(F64(@landmark.kind.odds) / 100.0 * chance_of_recall(@witnesses))
}

pub fn Spot.recall_odds(self) -> Int { percentage(chance_of_recall(@witnesses)) }

// No child is certain to remember, so a chance is never rounded up to 100.
fn percentage(chance: F64) -> Int { (100.0 * chance).round().to_int_clamped(0, 99) }

// The rule: a spot survives if its landmark is still there in the next generation, and some child
// who saw it struck remembers.
pub spec fn survives(walk: Walk, strike: Strike) -> Bool {
  stop = walk.stops[strike.stop]
  stop.landmark.since <= walk.generation + 1 < stop.landmark.until
    and (any child in walk.children {
      child.will_remember and (strike.with_buns or child.is_watching(stop.along))
    })
}

pub fn Walk.fate(self, strike: Strike) -> Fate {
  require 0 <= strike.stop < @stops.size
  claim (result == :remembered) == survives(self, strike)

  // The children are never blamed for a landmark that has gone.
  claim (result == :landmark_gone) == not @stops[strike.stop].landmark.stands_in(@generation + 1)

  spot = @spot(strike)
  if not spot.landmark.stands_in(@generation + 1) { return :landmark_gone }
  if spot.witnesses.any(child => child.will_remember) { :remembered } else { :forgotten }
}

// The rule: the next border joins exactly the surviving spots, in walking order.
pub spec fn surviving_spots(walk: Walk) -> [Point] {
  walk.strikes.filter(it => survives(walk, it)).map(it => walk.stops[it.stop].landmark.at)
}

pub fn Walk.next_border(self) -> List<Point> {
  claim result == surviving_spots(self)

  // The border never turns at a place that the player didn't strike, or whose landmark has gone.
  claim every corner in result {
    any strike in @strikes {
      @stops[strike.stop].landmark.at == corner
        and @stops[strike.stop].landmark.until > @generation + 1
    }
  }

  var corners = List<Point>()
  for strike in @strikes {
    if @fate(strike) == :remembered { corners.push(@stops[strike.stop].landmark.at) }
  }

  corners
}
