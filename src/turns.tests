test "the lengths take turns" {
  var turns = Turns.new()
  for factor in [1, 2, 1, 4, 1, 2, 1, 8, 1, 2, 1, 4, 1, 2, 1, 16] {
    expect turns.factor() == factor
    turns.advance()
  }
}
