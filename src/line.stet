// The day's line of customers, and whose turn it is.
import random
import ./customers { Customer }
import ./tricks { Trick }

// A customer, as they are today.
pub type Guest {
  pub readonly customer: Customer,
  pub readonly favorite: Trick,
  // Varies their hand's wind-ups.
  pub readonly rhythm: u8,
}

pub type Line {
  // All six, in the order of their turns, including those who have had theirs.
  pub readonly guests: List<Guest>,
  // The position of whoever is at the stall.
  pub readonly turn: Size = 0,
}
  claim @guests.size == 6 and @turn < 6

  // Everyone is in the line exactly once.
  claim is_permutation(@guests.map(guest => guest.customer), Customer.all)

pub fn Line.new(order: [Customer], edit rng: random.Rng) -> Line {
  proved require is_permutation(order, Customer.all)

  claim result.turn == 0 and result.guests.map(guest => guest.customer) == order

  var guests = List<Guest>()
  for customer in order {
    favorite = Trick.all[rng.below(Trick.all.size)]
    guests.push(Guest { customer, favorite, rhythm: u8(rng.below(256)) })
  }

  Line { guests }
}

pub fn Line.at_stall(self) -> read Guest { @guests[@turn] }

// How many are in line behind whoever is at the stall.
pub fn Line.waiting(self) -> Int { @guests.size - 1 - @turn }

// The next in line steps up to the stall.
pub fn Line.advance(edit self) {
  require @waiting() > 0

  @turn += 1
}
