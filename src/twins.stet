// Two elements are twins if swapping just those two leaves the table as it was. Idle elements are,
// and so are a graph's lone points. Any way to pair off a set of twins is as good as any other.
import ./tables { Element, Table }

// Each element's lowest twin, which may be itself. Most tables have no twins, and then it's empty.
pub type Twins { lowest: List<Element> = [] }

pub fn Twins.new() -> Twins { Twins {} }

// Twins have to have the same color. This leaves out those that are products of each other, as in
// a group of order 3, since there can't be more than three of them in a set.
pub fn Twins.of(table: Table, colors: [u16]) -> Twins {
  is_made = made_by_others(table)
  unmade = tables.identity(table.order).filter(element => not is_made[element])
  var lowest = tables.identity(table.order), firsts = List<Element>()
  for b in unmade {
    if firsts.first_where(a => colors[a] == colors[b] and act_alike(table, a, b)) is some(a) {
      lowest[b] = a
    } else {
      firsts.push(b)
    }
  }

  if firsts.size == unmade.size { Twins {} } else { Twins { lowest } }
}

// Whether every two of these elements are twins.
pub fn Twins.are_all(self, elements: [Element]) -> Bool {
  if @lowest.is_empty() { return elements.size <= 1 }
  elements.all(element => @lowest[element] == @lowest[elements[0]])
}

// Says of each element whether it's ever a product without being one of the factors.
fn made_by_others(table: Table) -> List<Bool> {
  var is_made = List.filled(table.order, false)
  for x in 0..table.order {
    for y, z in table.row(x) { is_made[z] |= (z != x) & (z != y) }
  }

  is_made
}

// Whether swapping the two keeps all the equations in which either is a factor.
fn act_alike(table: Table, a: Element, b: Element) -> Bool {
  for y in 0..table.order {
    other = swapped(Element(y), a, b)
    if swapped(table.product(a, y), a, b) != table.product(b, other)
        or swapped(table.product(y, a), a, b) != table.product(other, b) {
      return false
    }
  }

  true
}

inline fn swapped(x: Element, a: Element, b: Element) -> Element {
  if x == a { b } else if x == b { a } else { x }
}
