// The things that can be struck, and how long they last.
import random { Rng }
import ./geometry { Point }

// The bounds are walked in generations 0 to 7, and the final map is drawn in generation 8.
pub const last_generation = 8
pub const generation_years = 25

pub fn year_of(generation: Int) -> Int { 1640 + generation * generation_years }

// `odds` is the percentage that last from one walk to the next.
pub table LandmarkKind | noun: Str | odds: Int | ending: Str {
  stone                | "Stone"   | 100       | "was carted away"
  oak                  | "Oak"     | 88        | "was felled for ships' timber"
  elm                  | "Elm"     | 78        | "came down in a gale"
  thorn                | "Thorn"   | 68        | "withered and died"
  ford                 | "Ford"    | 60        | "was left dry when the brook shifted"
}

// A landmark is first seen in generation `since`, and has gone by generation `until`. `is_set`
// marks a stone that the vestry set, which isn't one of the land's own.
pub data Landmark {
  key id: Int,
  kind: LandmarkKind,
  name: Text,
  at: Point,
  since: Int,
  until: Int,
  is_set: Bool = false,
}

pub fn Landmark.stands_in(self, generation: Int) -> Bool {
  claim result == (@since <= generation and generation < @until)

  @since <= generation < @until
}

// Draws the generation by which a landmark has gone, taking its chances afresh in each one.
pub fn draw_until(edit rng: Rng, kind: LandmarkKind, since: Int) -> Int {
  require 0 <= since <= last_generation
  claim since < result <= last_generation + 1
  claim if kind == :stone { result > last_generation }

  var until = since + 1
  while until <= last_generation and rng.below(100) < kind.odds { until += 1 }
  until
}
