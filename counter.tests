test "a counter can reach the largest Int" {
  var count = Int.max_value() - 1
  increment(edit count)
  expect count == Int.max_value()
}
