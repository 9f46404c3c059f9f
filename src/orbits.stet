// Tracks which elements the known symmetries of a table can take to each other, by union-find.
import ./tables { Element, Order }

// An orbit's root is its own parent, and `is_visited` is only kept up for roots.
pub type Orbits { parents: List<Element>, is_visited: List<Bool> }

pub fn Orbits.new(order: Order) -> Orbits {
  Orbits { parents: tables.identity(order), is_visited: List.filled(order, false) }
}

// Returns whether this is the first visit to any element of this one's orbit.
pub fn Orbits.visit(edit self, element: Element) -> Bool {
  root = @root(element)
  not replace(edit @is_visited[root], true)
}

// Puts each element in one orbit with its image.
pub fn Orbits.join(edit self, symmetry: [Element]) {
  for element, image in symmetry {
    from = @root(Element(element))
    to = @root(image)
    @parents[from] = to
    if @is_visited[from] { @is_visited[to] = true }
  }
}

fn Orbits.root(edit self, element: Element) -> Element {
  var at = element
  while @parents[at] != at {
    @parents[at] = @parents[@parents[at]]
    at = @parents[at]
  }

  at
}
