// The classes that have been found. Tables of different sizes are stored and compared in different
// ways, so each tier of sizes has its own list.
import ./medium_search { MediumClass }
import ./shelves { Shelf }
import ./small_search { SmallClass }
import ./tables { Order, Table }

pub type Tier = small | medium | large

// A large class is its representative and fingerprint.
pub data Catalog { small: Shelf<SmallClass>, medium: Shelf<MediumClass>, large: List<(Table, u64)> }

pub fn Catalog.new() -> Catalog {
  Catalog { small: Shelf<SmallClass>(), medium: Shelf<MediumClass>(), large: [] }
}

// Names a class by its place in its tier, which stays the same as the catalog grows.
pub inline fn class_id(tier: Tier, place: Int) -> Int { place << 2 | Int(tier) }

// Once the catalog is complete, its classes are numbered from 0, a tier at a time.
pub inline fn Catalog.number_of(self, id: Int) -> Int {
  (id >> 2) + [0, @first_medium(), @first_large()][id & 3]
}

inline fn Catalog.first_medium(self) -> Int { @small.classes.size }

inline fn Catalog.first_large(self) -> Int { @first_medium() + @medium.classes.size }

pub fn Catalog.size(self) -> Int { @first_large() + @large.size }

pub fn Catalog.order(self, number: Int) -> Order {
  if @small.classes.get(number) is some(class) { return class.order }
  if @medium.classes.get(number - @first_medium()) is some(class) {
    return class.representative.order
  }

  @large[number - @first_large()].0.order
}

// Returns a class's representative and fingerprint.
pub fn Catalog.describe(self, number: Int) -> (Table, u64) {
  if @small.classes.get(number) is some(class) {
    return (class.representative().widen(), class.fingerprint())
  }

  if @medium.classes.get(number - @first_medium()) is some(class) {
    return (class.representative.widen(), class.fingerprint())
  }

  @large[number - @first_large()]
}
