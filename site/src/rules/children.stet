// The children who follow a walk: when they wander off, and which of them will remember it.
import random { Rng }

// `odds` is the percentage who grow up in the parish and still remember the walk.
pub table Prospect | odds: Int | label: Str           | if_kept: Str               | if_lost: Str {
  farm             | 90        | "heir to a farm"     | "took over the farm"       | "was taken by a fever"
  forge            | 80        | "bound to the smith" | "has the forge now"        | "followed the army"
  dairy            | 70        | "helps in the dairy" | "married in the village"   | "married two valleys away"
  dreamer          | 50        | "a daydreamer"       | "remembers it like a song" | "has clean forgotten"
  rover            | 40        | "talks of the sea"   | "never did leave"          | "sailed for Virginia"
}

pub table Pastime | label: Str {
  berries         | "after blackberries"
  hare            | "chasing a hare"
  nesting         | "birds'-nesting"
  shoe            | "hunting a lost shoe"
  sulking         | "sulking"
  mud             | "stuck in the mud"
}

// A stretch of the walk for which a child is somewhere else.
pub data Straying { from: Int, to: Int, pastime: Pastime }

// `will_remember` is settled from the start, but the player is only told the prospect's odds.
pub data Child {
  key name: Text,
  prospect: Prospect,
  will_remember: Bool,
  strayings: List<Straying>,
}

pub fn Child.pastime_at(self, along: Int) -> Pastime? {
  @strayings.first_where(straying => straying.from <= along < straying.to)?.pastime
}

pub fn Child.is_watching(self, along: Int) -> Bool {
  claim result == (every straying in @strayings { along < straying.from or along >= straying.to })

  not @strayings.any(straying => straying.from <= along < straying.to)
}

// The chance, from 0 to 1, that at least one of these children will remember.
pub fn chance_of_recall(witnesses: [Child]) -> F64 {
  var all_forget = 1.0
  for child in witnesses { all_forget *= 1.0 - F64(child.prospect.odds) / 100.0 }
  1.0 - all_forget
}

const names: List<Text> = [
  "Agnes", "Alice", "Amos", "Bess", "Caleb", "Cicely", "Dorcas", "Edmund", "Ellen", "Giles",
  "Grace", "Hob", "Isaac", "Joan", "Jude", "Kit", "Lettice", "Mabel", "Moll", "Nan", "Ned", "Noll",
  "Patience", "Perkin", "Ralph", "Rose", "Silas", "Sukey", "Tib", "Tom", "Wat", "Will",
]

// Draws one child of each prospect, for a walk of this length.
pub fn draw_children(edit rng: Rng, length: Int) -> List<Child> {
  chosen = rng.sample(names, Prospect.all.size)
  var children = List<Child>()
  for index, prospect in Prospect.all {
    will_remember = rng.below(100) < prospect.odds
    strayings = draw_strayings(edit rng, length)
    children.push(Child { name: chosen[index], prospect, will_remember, strayings })
  }

  children
}

// Everyone sets out together, and after that a child is away for about half of the time.
fn draw_strayings(edit rng: Rng, length: Int) -> List<Straying> {
  var strayings = List<Straying>(), from = rng.between(60, 420)
  while from < length {
    to = from + rng.between(110, 340)
    strayings.push(Straying { from, to, pastime: Pastime.all[rng.below(Pastime.all.size)] })
    from = to + rng.between(110, 360)
  }

  strayings
}
