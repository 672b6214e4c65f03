test "a crumb feeds the first beetle to bite it, and no other" {
  var larder = Larder.new([10, 20, 30])
  crumb = larder.drop(55)
  expect larder.eat(crumb, 1)
  expect not larder.eat(crumb, 2)
  expect larder.reserves == [10, 75, 30]
}

test "a full beetle still gets the whole of a crumb" {
  var larder = Larder.new([100])
  expect larder.eat(larder.drop(100), 0)
  expect larder.reserves == [200]
}

test "a crumb that would take a beetle past 200 stays whole, for one that has room" {
  reserve = each(146, 170, 199, 200)
  var larder = Larder.new([reserve, 145])
  crumb = larder.drop(55)
  expect not larder.eat(crumb, 0) and larder.afloat.get(crumb) == 55
  expect larder.eat(crumb, 1)
  expect larder.reserves == [reserve, 200] and larder.lost == 0
}

test "a crumb that has sunk feeds nobody" {
  var larder = Larder.new([0])
  crumb = larder.drop(40)
  larder.sink(crumb)
  expect not larder.eat(crumb, 0)
  expect (larder.reserves[0], larder.lost) == (0, 40)
}

test "a stuffed beetle burns more, and an empty one burns nothing" {
  var larder = Larder.new([0, 10, 200])
  for beetle in 0..3 { larder.digest(beetle) }
  expect larder.reserves == [0, 9, 197]
  expect larder.burned == 4
}

test "a beetle's reserve is lost with it" {
  var larder = Larder.new([70, 5])
  larder.forfeit(0)
  expect larder.reserves == [0, 5]
  expect larder.lost == 70
}
