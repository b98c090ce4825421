// Returns an id that none of these has.
pub fn fresh(taken: [Int]) -> Int {
  claim not taken.has(result)
  claim never panics

  ascending = taken.sorted()
  var id = 1
  for at, used in ascending {
    invariant every earlier in 0..at { ascending[earlier] != id }

    if used == id { id += 1 }
  }

  id
}
