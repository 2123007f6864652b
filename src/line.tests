// The first day's line, with nothing drawn at random. Only this file can build one for a test.
pub fn line_with(favorites: [Trick], rhythm: u8) -> Line {
  Line {
    guests: List.filled_by(Customer.all.size, place => {
      Guest { customer: Customer.all[place], place, favorite: favorites[place], rhythm }
    }),
  }
}

const no_show = Show { tricks: [], ticks: 0, ending: :snatched, delight: 10 }

test "all six line up in the given order, each with a favorite of their own" {
  var rng = random.new(1)
  line = Line.new(Customer.all.reversed(), edit rng)
  expect line.guests.map(guest => guest.customer) == Customer.all.reversed()
  expect line.guests.any(guest => guest.favorite != line.at_stall().favorite)
}

test "each steps up to the stall in turn" {
  var rng = random.new(1), line = Line.new(Customer.all, edit rng)
  expect line.at_stall().customer == :granny and line.waiting() == 5
  for _ in 0..5 { line.advance(no_show) }
  expect line.at_stall().customer == :keeper and line.waiting() == 0
}

test "patience is lost by whole tens of ticks, and warmth is gained by whole fifths" {
  (ticks, patience) = each((0, 550), (9, 550), (10, 549), (749, 476), (750, 475), (2600, 475))
  (delight, start) = each((0, 10), (4, 10), (5, 11), (99, 29), (100, 30))
  ending = each(Ending.all)
  var rng = random.new(1), line = Line.new(Customer.all, edit rng)
  line.advance(Show { tricks: [], ticks, ending, delight })
  mood = line.at_stall().mood()
  expect mood.patience == patience and mood.delight == if ending is :served { start } else { 10 }
}
