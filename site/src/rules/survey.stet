// The final survey: which holdings changed parishes in two centuries, and when.
import ../land/land { Land }
import ./game { Game }
import ./geometry { Point, is_inside }
import ./landmarks { last_generation }
import ./parishes { Holding, Parish, parish_at, transfers }

// A holding, and the one parish that it was in for each generation.
pub data Entry { holding: Holding, parishes: List<Parish> }
  where parishes.size == last_generation + 1

pub fn Entry.first_parish(self) -> Parish { @parishes[0] }
pub fn Entry.last_parish(self) -> Parish { @parishes[last_generation] }
pub fn Entry.is_astray(self) -> Bool { @first_parish() != @last_parish() }

spec fn ever_moved(game: Game, holding: Holding) -> Bool {
  any generation in 0..=last_generation {
    parish_at(game.border_in(generation), holding.at) != parish_at(game.border_in(0), holding.at)
  }
}

fn entry_for(game: Game, holding: Holding) -> Entry {
  claim result.holding == holding
  claim every generation, parish in result.parishes {
    parish == parish_at(game.border_in(generation), holding.at)
  }

  parishes = List.filled_by(last_generation + 1, it => parish_at(game.border_in(it), holding.at))
  Entry { holding, parishes }
}

fn has_moved(game: Game, holding: Holding) -> Bool {
  claim result == ever_moved(game, holding)

  began_in = parish_at(game.border_in(0), holding.at)
  for generation in 1..=last_generation {
    if parish_at(game.border_in(generation), holding.at) != began_in { return true }
  }

  false
}

// Every holding that ever changed parishes, including those that came back.
pub fn survey(game: Game, holdings: [Holding]) -> List<Entry> {
  claim result.map(entry => entry.holding) == holdings.filter(holding => ever_moved(game, holding))
  claim every entry in result {
    every generation, parish in entry.parishes {
      parish == parish_at(game.border_in(generation), entry.holding.at)
    }
  }

  // A holding is called astray just when the last border leaves it out of its first parish.
  claim every entry in result {
    entry.first_parish() == parish_at(game.border_in(0), entry.holding.at)
      and entry.last_parish() == parish_at(game.walk.border, entry.holding.at)
      and entry.is_astray() == (entry.first_parish() != entry.last_parish())
  }

  var entries = List<Entry>()
  for holding in holdings {
    if has_moved(game, holding) { entries.push(entry_for(game, holding)) }
  }

  entries
}

// How many holdings a border leaves in the parish that they began in.
pub fn count_in_place(land: Land, border: [Point]) -> Int {
  // Taking a neighbour's holding counts against you, just as losing your own does.
  claim result
    == land.holdings.count(it => is_inside(border, it.at) == is_inside(land.ancient_border, it.at))

  land.holdings.size - transfers(land.holdings, land.ancient_border, border).size
}

// Only a finished game has a score, or every parish's best would be the 40 that it starts with.
pub fn final_score(land: Land, game: Game) -> Int? {
  claim (result is none) == not game.is_over()
  claim if result is some(score) {
    score == count_in_place(land, game.border_in(last_generation))
  }

  if game.is_over() { count_in_place(land, game.walk.border) } else { none }
}
