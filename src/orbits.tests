type Point = u16 where it < 8
type Step = visit(Point) | exchange(Point, Point)

test "it agrees with keeping a label for each orbit" (steps: List<Step>) {
  var orbits = Orbits.new(8), labels = tables.identity(8), visited = List<Point>()
  for step in steps {
    match step {
      :visit(point) => {
        expect orbits.visit(point) == not visited.any(other => labels[other] == labels[point])
        visited.push(point)
      }
      :exchange(a, b) => {
        var symmetry = tables.identity(8)
        symmetry.swap(a, b)
        orbits.join(symmetry)
        labels = labels.map(label => if label == labels[a] { labels[b] } else { label })
      }
    }
  }
}

test "a symmetry joins each of its cycles" {
  var orbits = Orbits.new(6)
  expect orbits.visit(1)
  orbits.join([1, 2, 0, 4, 3, 5])
  expect tables.identity(6).filter(element => orbits.visit(element)) == [3, 5]
}
