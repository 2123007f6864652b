test "all six line up in the given order, each with a favorite of their own" {
  var rng = random.new(1)
  line = Line.new(Customer.all.reversed(), edit rng)
  expect line.guests.map(guest => guest.customer) == Customer.all.reversed()
  expect line.guests.any(guest => guest.favorite != line.at_stall().favorite)
}

test "each steps up to the stall in turn" {
  var rng = random.new(1), line = Line.new(Customer.all, edit rng)
  expect line.at_stall().customer == :granny and line.waiting() == 5
  for _ in 0..5 { line.advance() }
  expect line.at_stall().customer == :keeper and line.waiting() == 0
}
