// What's in hand, which is the stop that a strike would land on now, and what that would give.
import ../rules/children { Child }
import ../rules/walk { Strike }
import ./current
import ./forecast { Forecast }
import ./marching
import ./placing

// This walk, with the held stone among its stops if it could be set where it is. That renumbers the
// later stops, so whatever shows a stop by its number reads this, and the rest reads
// `current.walk`.
pub live walk = placing.trial?.walk else current.walk

pub live stop_in_hand = if placing.is_choosing {
  placing.trial?.stop
} else {
  marching.procession.stop_in_hand(current.walk)
}

// The strike that was made at the stop in hand, or else a plain one that might be.
pub live strike = @stop_in_hand.map(stop => {
  @walk.strikes.first_where(it => it.stop == stop) else Strike { stop }
})

pub live spot = @strike.map(it => @walk.spot(it))

pub live forecast = Forecast(@walk, @stop_in_hand, marching.phase is :homeward(_))

pub fn can_strike(with_buns: Bool) -> Bool {
  @walk.allows(Strike { stop: @stop_in_hand else return false, with_buns })
}

// Whether a child would miss that strike.
pub fn is_away(child: Child) -> Bool {
  witnesses = @spot?.witnesses else return false
  not witnesses.any(witness => witness.name == child.name)
}
