import clock { FakeClock }

test "the search for a new script ends when time is up" with Clock = FakeClock.new() {
  // With nothing but inputs, the other ways of leaving out a stretch all repeat the first.
  var shortener = Shortener.new(List.filled(20, Label.input(0)))
  shortener.omissions = []
  shortener.passes = [:stretches(1, :outside), :stretches(1, :all_responses)]
  var unhurried = copy shortener
  expect unhurried.next_script(Deadline.after(none))?.size == 19

  // Each reading of the clock takes a millisecond.
  Clock.step = 1
  expect shortener.next_script(Deadline.after(10ms)) is none
}
