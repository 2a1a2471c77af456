// Making a strike, and taking one back.
part of walk

pub const most_strikes = 8
pub const most_buns = 2

// `stop` is a position in the walk's stops. Buns bring every child back to watch.
pub data Strike { key stop: Int, with_buns: Bool = false }

pub fn Walk.strikes_left(self) -> Int { most_strikes - @strikes.size }
pub fn Walk.buns_left(self) -> Int { most_buns - @strikes.count(strike => strike.with_buns) }

// The first stop that's beyond all those that have been struck.
pub fn Walk.first_open_stop(self) -> Int {
  if @strikes.last() is some(last) { last.stop + 1 } else { 0 }
}

// The rule: a walk has eight strikes, two of which can have buns, and can't double back past one.
// The numbers are written out, so that a slip in the constants can't change the rule too.
pub spec fn may_strike(walk: Walk, strike: Strike) -> Bool {
  0 <= strike.stop < walk.stops.size
    and (every earlier in walk.strikes { earlier.stop < strike.stop })
    and walk.strikes.size < 8
    and (not strike.with_buns or walk.strikes.count(earlier => earlier.with_buns) < 2)
}

pub fn Walk.allows(self, strike: Strike) -> Bool {
  claim result == may_strike(self, strike)

  @strikes_left() > 0
    and @first_open_stop() <= strike.stop < @stops.size
    and (@buns_left() > 0 or not strike.with_buns)
}

// Returns false if the strike isn't allowed.
pub fn Walk.strike(edit self, strike: Strike) -> Bool {
  claim result == may_strike(old self, strike)
  claim if result {
    identical(self, Walk { ..old self, strikes: old @strikes + [strike] })
  }

  claim if not result { identical(self, old self) }

  if not @allows(strike) { return false }
  @strikes.push(strike)
  true
}

// The rule: the latest strike goes, and nothing else changes. A stone that it set stays.
pub spec fn has_taken_back(before: Walk, after: Walk) -> Bool {
  latest = before.strikes.last() else return false
  before.strikes == after.strikes + [latest]
    and identical(after, Walk { ..before, strikes: after.strikes })
}

// Returns false if there's no strike to take back.
pub fn Walk.take_back(edit self) -> Bool {
  claim result == not old @strikes.is_empty()
  claim if result { has_taken_back(old self, self) } else { identical(self, old self) }

  // The player is never left short: the same strike can be made afresh, buns and all.
  claim if old @strikes.last() is some(taken) { may_strike(self, taken) }

  // If the years passed now, the border would be the one from before, less that strike's corner.
  claim if old @strikes.last() is some(taken) {
    if survives(old self, taken) {
      surviving_spots(old self) == surviving_spots(self) + [@stops[taken.stop].landmark.at]
    } else {
      surviving_spots(old self) == surviving_spots(self)
    }
  }

  @strikes.pop() is not none
}
