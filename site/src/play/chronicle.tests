import ../rules/parishes { Parish }

test "a list has commas, and then an 'and'" {
  expect listed([]) == ""
  expect listed(["Tom"]) == "Tom"
  expect listed(["Tom", "Nan"]) == "Tom and Nan"
  expect listed(["Tom", "Nan", "Wat"]) == "Tom, Nan and Wat"
}

test "holdings are grouped by the way that they went" {
  land = Land(6)
  moves: List<(Int, Parish, Parish)> = [
    (9, :home, :north_east),
    (4, :north_west, :home),
    (10, :home, :north_east),
    (25, :south_west, :home),
    (21, :home, :south_east),
  ]
  transfers =
    moves.map(((number, from, to)) => Transfer { holding: land.holdings[number - 1], from, to })
  expect passages(land, transfers).map(it => (it.heading, it.holdings, it.is_return)) == [
    ("Lost to Cranworth", "The Malt House and Rose Cottage", false),
    ("Taken from Wyverwick", "The Warrener's", false),
    ("Won back from Emberfield", "Pin Well", true),
    ("Given back to Hartworth", "Pudding Bag", true),
  ]
}

test "the verdict gets worse as more goes astray" {
  expect [40, 39, 36, 35, 31, 30, 24, 23].map(count => verdict(false, count)) == [
    "Not a stick out of place",
    "A faithful memory",
    "A faithful memory",
    "Frayed at the edges",
    "Frayed at the edges",
    "Much has been forgotten",
    "Much has been forgotten",
    "A stranger to itself",
  ]
}

test "a holding's history has each time that it left or came back" {
  land = Land(6)
  (home, away) = (Parish.home, Parish.south_west)
  parishes: List<Parish> = [home, away, away, home, home, home, home, home, away]
  expect wanderings(land, Entry { holding: land.holdings[24], parishes })
    == "A well of King's Yarnbury: left 1665, back 1715, left 1840."
}
