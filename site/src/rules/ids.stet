// Returns an id that none of these has.
pub fn fresh(taken: [Int]) -> Int {
  claim not taken.has(result)

  (taken.max() else 0) + 1
}
