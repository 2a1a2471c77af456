// Players for tests, which know only what a person is shown.
import ../land/land { Land }
import ./game { Game, Move }
import ./geometry { Point }
import ./parishes { transfers }
import ./walk { Strike, Walk, most_buns, most_strikes }

// Strikes at even intervals, without looking.
pub fn careless_strikes(walk: Walk) -> List<Strike> {
  count = min(most_strikes, walk.stops.size)
  List.filled_by(count, index => Strike { stop: index * walk.stops.size / count })
}

// Strikes only the stones.
pub fn stony_strikes(walk: Walk) -> List<Strike> {
  stops = List.filled_by(walk.stops.size, stop => Strike { stop })
  stops.filter(strike => walk.stops[strike.stop].landmark.kind == :stone)
}

// Starts from the careless strikes, and keeps swapping one for whichever stop does better.
pub fn careful_strikes(land: Land, walk: Walk) -> List<Strike> {
  var best = careless_strikes(walk), least = expected_loss(land, walk, best)
  for turn in 0..best.size * 2 {
    for stop in 0..walk.stops.size {
      if best.any(strike => strike.stop == stop) { continue }
      var trial = copy best
      trial[turn % trial.size] = Strike { stop }
      trial = with_buns(walk, trial.sorted_by(strike => strike.stop))
      loss = expected_loss(land, walk, trial)
      if loss < least { (best, least) = (trial, loss) }
    }
  }

  best
}

// Gives the buns to the strikes that gain most from them.
fn with_buns(walk: Walk, strikes: [Strike]) -> List<Strike> {
  neediest = strikes.map(strike => strike.stop).sorted_by(stop => {
    walk.spot(Strike { stop }).odds() - walk.spot(Strike { stop, with_buns: true }).odds()
  })

  strikes.map(it => Strike { ..it, with_buns: (neediest.find(it.stop) else most_buns) < most_buns })
}

// Roughly how many holdings will be astray, in hundredths, allowing for the loss of any one spot.
fn expected_loss(land: Land, walk: Walk, strikes: [Strike]) -> Int {
  corners = strikes.map(strike => walk.stops[strike.stop].landmark.at)
  if_all_kept = count_astray(land, corners)
  var loss = 100 * if_all_kept
  for index, strike in strikes {
    extra = count_astray(land, corners[..index] + corners[index + 1..]) - if_all_kept
    loss += 2 * (100 - walk.spot(strike).odds()) * (max(extra, 0) + 1)
  }

  loss
}

pub fn count_astray(land: Land, border: [Point]) -> Int {
  transfers(land.holdings, land.ancient_border, border).size
}

// The moves of a whole game.
pub fn play_out(land: Land, choose: fn(Walk) -> List<Strike>) -> List<Move> {
  var played = Game(land), moves = List<Move>()
  while not played.is_over() {
    turn = choose(played.walk).map(it => Move.strike(it.stop, it.with_buns)) + [Move.pass_years]
    for move in turn {
      if played.play(land, move) { moves.push(move) }
    }
  }

  moves
}
