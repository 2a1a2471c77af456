fn box(west: Int, east: Int) -> List<Point> {
  [(west, 200), (east, 200), (east, 600), (west, 600)].map(((x, y)) => Point { x, y })
}

fn cottage(number: Int, x: Int, y: Int) -> Holding {
  Holding { number, kind: :cottage, name: "Cottage {number}", at: Point { x, y } }
}

test "land outside the border goes to the neighbour on that side" {
  places = [(500, 400), (100, 100), (900, 100), (900, 700), (100, 700)]
  expect places.map(((x, y)) => parish_at(box(300, 700), Point { x, y })) == Parish.all
}

test "with no border, the neighbours have everything" (x: i16, y: i16) {
  expect parish_at([], Point { x, y }) != :home
}

test "a border that moves east loses one cottage and gains another" {
  (lost, kept, gained) = (cottage(1, 350, 250), cottage(2, 500, 400), cottage(3, 750, 550))
  expect transfers([lost, kept, gained, cottage(4, 50, 50)], box(300, 700), box(400, 800)) == [
    Transfer { holding: lost, from: :home, to: :north_west },
    Transfer { holding: gained, from: :south_east, to: :home },
  ]
}
