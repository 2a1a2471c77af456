// Names for parishes, and for what's in them.
import random { Rng }
import ../rules/parishes { HoldingKind }

const ranks: List<Text> = ["Long", "Much", "Little", "Nether", "Over", "Cold", "King's", "Steeple"]

const stems: List<Text> = [
  "Ash", "Brad", "Chad", "Cran", "Ember", "Hart", "Hollin", "Mar", "Otter", "Pud", "Saxel", "Thrux",
  "Wend", "Whit", "Wyver", "Yarn",
]

const endings: List<Text> = ["bury", "combe", "field", "ley", "stow", "ton", "wick", "worth"]

// A name for each parish, in the order of `Parish.all`.
pub fn draw_parish_names(edit rng: Rng) -> List<Text> {
  rank = ranks[rng.below(ranks.size)]
  var names = rng.sample(stems, 5).map(stem => stem + endings[rng.below(endings.size)])
  names[0] = "{rank} {names[0]}"
  names
}

// These go before "Oak", "Stone" and so on.
pub const epithets: List<Text> = [
  "Gospel", "Cuckoo", "Hoar", "Monk's", "Gallows", "Amen", "Beggar's", "Crooked", "Parson's",
  "Raven", "Maiden", "Tinker's", "Fairy", "Devil's", "Shepherd's", "Lammas", "Whistling", "Robin's",
  "Pedlar's", "Witch", "Lady", "Drover's", "Magpie", "Midsummer", "Hermit's", "Weeping", "Owl",
  "Friar's", "Badger", "Lover's", "Piper's", "Grey", "Nun's", "Hangman's", "Fiddler's", "Candle",
  "Bishop's", "Martlet", "Puck's", "Palmer's", "Vixen", "Harvest", "Sexton's", "Giant's",
]

const cottage_names: List<Text> = [
  "Widow Pratt's", "Rose Cottage", "Cobbler's End", "The Old Forge", "Hob's Roost", "Wren Cottage",
  "Goody Marsh's", "The Warrener's", "Honey Cot", "Thatcher's Rest", "World's End", "Ivy Cottage",
  "Old Noakes's", "The Malt House", "Pear Tree Cot", "Mother Gurney's", "The Pest House",
  "Cold Harbour", "Weaver's Cot", "Dame Tapp's", "Frog Hall", "The Hayward's", "Crab Cottage",
  "Mousehole", "Blind Jack's", "Teasel Cottage", "The Bee House", "Lantern Cot",
]

const well_names: List<Text> = [
  "St Anne's Well", "The Wishing Well", "Pin Well", "Chalk Well", "St Chad's Well", "Eye Well",
  "The Bubbling Well", "Cress Well",
]

const field_names: List<Text> = [
  "Long Acre", "Starveacre", "Poor's Piece", "Barley Furlong", "The Glebe", "Hungry Hill",
  "Pease Close", "Goose Leys", "Lark Rise", "Small Gains", "Flax Butts", "Cowslip Mead",
  "Pudding Bag", "Mount Folly",
]

pub fn holding_names(kind: HoldingKind) -> [Text] {
  match kind {
    :cottage => cottage_names
    :well => well_names
    :field => field_names
  }
}
