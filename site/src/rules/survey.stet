// The final survey: which holdings changed parishes in two centuries, and when.
import ./game { Game }
import ./landmarks { last_generation }
import ./parishes { Holding, Parish, parish_at }

// A holding, and the one parish that it was in for each generation.
pub data Entry { holding: Holding, parishes: List<Parish> }
  where parishes.size == last_generation + 1

pub fn Entry.first_parish(self) -> Parish { @parishes[0] }
pub fn Entry.last_parish(self) -> Parish { @parishes[last_generation] }
pub fn Entry.is_astray(self) -> Bool { @first_parish() != @last_parish() }

spec fn ever_moved(game: Game, holding: Holding) -> Bool {
  any generation in 0..=last_generation {
    parish_at(game.border_in(generation), holding.at) != parish_at(game.border_in(0), holding.at)
  }
}

fn entry_for(game: Game, holding: Holding) -> Entry {
  claim result.holding == holding
  claim every generation, parish in result.parishes {
    parish == parish_at(game.border_in(generation), holding.at)
  }

  parishes = List.filled_by(last_generation + 1, it => parish_at(game.border_in(it), holding.at))
  Entry { holding, parishes }
}

fn has_moved(game: Game, holding: Holding) -> Bool {
  claim result == ever_moved(game, holding)

  began_in = parish_at(game.border_in(0), holding.at)
  for generation in 1..=last_generation {
    if parish_at(game.border_in(generation), holding.at) != began_in { return true }
  }

  false
}

// Every holding that ever changed parishes, including those that came back.
pub fn survey(game: Game, holdings: [Holding]) -> List<Entry> {
  claim result.map(entry => entry.holding) == holdings.filter(holding => ever_moved(game, holding))
  claim every entry in result {
    every generation, parish in entry.parishes {
      parish == parish_at(game.border_in(generation), entry.holding.at)
    }
  }

  // A holding is called astray just when the last border leaves it out of its first parish.
  claim every entry in result {
    entry.first_parish() == parish_at(game.border_in(0), entry.holding.at)
      and entry.last_parish() == parish_at(game.walk.border, entry.holding.at)
      and entry.is_astray() == (entry.first_parish() != entry.last_parish())
  }

  var entries = List<Entry>()
  for holding in holdings {
    if has_moved(game, holding) { entries.push(entry_for(game, holding)) }
  }

  entries
}
