// Adds one to a counter. This has the package's only panic, and a counter that went up a billion
// times a second would take 292 years to reach it.
pub fn increment(edit counter: Int) {
  claim counter == old counter + 1

  counter = counter.checked_add(1) else panic("a counter has reached the largest Int")
}
