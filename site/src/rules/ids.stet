// Returns an id that none of these has.
pub fn fresh(taken: [Int]) -> Int {
  claim not taken.has(result)
  claim never panics

  (taken.max() else 0) + 1
}
