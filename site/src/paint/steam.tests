test "the air clears within two seconds, so that nothing hides the heat map for long" {
  var air = Air()
  air.puff_from(Drop { id: 0, position: point(10, 10), volume: 0 }, :sizzling)
  air.ripple(point(10, 10), 20.0)
  air.throw_flour(point(10, 10), 5)
  air.say("Dough!", point(10, 10))
  air.drift(0.1)
  expect air.motes.size == 16
  air.drift(1.9)
  expect air.motes.is_empty()
}
