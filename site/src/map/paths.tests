// Each end of a span is steered by a fifth of the way between the points on either side of it.
test "a curve passes smoothly through each point" {
  points = [(0, 0), (50, 0), (50, 100)].map(((x, y)) => Point { x, y })
  expect curve(points) == "M0,0C10.0,0.0 40.0,-20.0 50.0,0.0C60.0,20.0 50.0,80.0 50.0,100.0"
}

expect curve([]) == "" and ring([]) == ""
