// Terms for claims about lists of places in the input.

pub spec fn is_rising(numbers: [Int]) -> Bool {
  every j in 0..numbers.size {
    every i in 0..j { numbers[i] < numbers[j] }
  }
}

// The index that each item is kept with.
pub spec fn indexes<T: Exact>(entries: [(Int, T)]) -> [Int] { entries.map(entry => entry.0) }
