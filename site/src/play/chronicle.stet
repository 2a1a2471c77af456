// Puts what has happened into words.
import ../land/land { Land }
import ../rules/children { Child }
import ../rules/landmarks { year_of }
import ../rules/parishes { Transfer, parish_at }
import ../rules/survey { Entry }
import ../rules/walk { Objection, Strike, Walk }

// Gives "a", "a and b" or "a, b and c".
pub fn listed(words: [Text]) -> Text {
  last = words.last() else return ""
  if words.size == 1 { last } else { "{words[..words.size - 1].join(", ")} and {last}" }
}

fn names_of(children: [Child]) -> Text { listed(children.map(child => child.name)) }

// What became of a spot. It follows the landmark's name.
pub fn fate_in_words(walk: Walk, strike: Strike) -> Text {
  spot = walk.spot(strike)
  match walk.fate(strike) {
    :remembered => "is remembered by {names_of(spot.witnesses.filter(it => it.will_remember))}."
    :landmark_gone => "{spot.landmark.kind.ending}."
    :forgotten if spot.witnesses.is_empty() => "is forgotten, as no child saw it struck."
    :forgotten => "is forgotten, as only {names_of(spot.witnesses)} saw it struck."
  }
}

pub fn objection_in_words(objection: Objection) -> Text {
  match objection {
    :too_far => "That's too far from the border."
    :at_the_edge => "That's too near the edge of the map."
    :too_near(name) => "That's too near {name}."
    :behind => "That's behind the last strike."
  }
}

// What became of a child. It follows the child's name.
pub fn life_in_words(child: Child) -> Str {
  if child.will_remember { child.prospect.if_kept } else { child.prospect.if_lost }
}

// Whether a holding has gone back to the parish that it began in.
pub fn is_return(land: Land, transfer: Transfer) -> Bool {
  transfer.to == parish_at(land.ancient_border, transfer.holding.at)
}

// Some holdings that have gone the same way, under a heading such as "Lost to Wyverwick".
pub data Passage { key heading: Text, holdings: Text, is_return: Bool }

pub fn passages(land: Land, transfers: [Transfer]) -> List<Passage> {
  var groups = Map<(Text, Bool), List<Text>>()
  for transfer in transfers {
    group = (heading_for(land, transfer), is_return(land, transfer))
    groups.get_or_insert(group, []).push(transfer.holding.name)
  }

  groups.map((group, names) => Passage {
    heading: group.0,
    holdings: listed(names),
    is_return: group.1,
  })
}

fn heading_for(land: Land, transfer: Transfer) -> Text {
  match (transfer.to == :home, is_return(land, transfer)) {
    (true, true) => "Won back from {land.name_of(transfer.from)}"
    (true, false) => "Taken from {land.name_of(transfer.from)}"
    (false, true) => "Given back to {land.name_of(transfer.to)}"
    (false, false) => "Lost to {land.name_of(transfer.to)}"
  }
}

// Gives a history such as "A well of Wyverwick: left 1665, back 1740."
pub fn wanderings(land: Land, entry: Entry) -> Text {
  var moves = List<Text>()
  for generation in 1..entry.parishes.size {
    parish = entry.parishes[generation]
    if parish == entry.parishes[generation - 1] { continue }
    moves.push(
      "{if parish == entry.first_parish() { "back" } else { "left" }} {year_of(generation)}"
    )
  }

  "A {entry.holding.kind.name} of {land.name_of(entry.first_parish())}: {moves.join(", ")}."
}

pub table verdict(is_lost: Bool, in_place: Int) -> Str {
  true  | _       => "Swallowed by its neighbours"
  false | 40      => "Not a stick out of place"
  false | 36..=39 => "A faithful memory"
  false | 31..=35 => "Frayed at the edges"
  false | 24..=30 => "Much has been forgotten"
  false | _       => "A stranger to itself"
}
