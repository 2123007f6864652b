// The day's line of customers, whose turn it is, and what each has watched while they waited.
import random
import ./customers { Customer }
import ./mood { Delight, Mood }
import ./tricks { Trick }
import ./visit { Ending }

const delight_per_warmth = 5
const ticks_per_lost_patience = 10
const max_lost_patience = 75

// A turn, as the next in line saw it: the tricks that scored, the ticks of teasing, and the final
// delight.
pub data Show { tricks: List<Trick>, ticks: Size, ending: Ending, delight: Delight }

// A customer, as they are today.
pub type Guest {
  pub readonly customer: Customer,
  // Their position in the line as the day began.
  pub readonly place: Size,
  pub readonly favorite: Trick,
  // Varies their hand's wind-ups.
  pub readonly rhythm: u8,
  pub readonly watched: List<Show> = [],
}
  claim @watched.size <= 2

// The mood that they would start their turn in.
pub fn Guest.mood(self) -> Mood {
  claim never panics

  claim result.tricks.is_empty() and result.favorite == @favorite

  // They've seen it, they're warmed up, and they've been waiting.
  claim every trick: Trick {
    result.watched.has(trick) == any show in @watched { show.tricks.has(trick) }
  }

  claim result.delight
    == 10 + @watched.sum(show => if show.ending is :served { show.delight / 5 } else { 0 })
  claim result.patience == @customer.patience - min(@watched.sum(show => show.ticks) / 10, 75)

  // Whatever they've watched, nobody starts more than half won over, or about to be annoyed.
  claim 10 <= result.delight <= 50 and 250 <= result.patience <= @customer.patience

  tricks = Trick.all.filter(trick => @watched.any(show => show.tricks.has(trick)))
  var warmth = 0, ticks = 0
  for show in @watched {
    if show.ending is :served { warmth += show.delight / delight_per_warmth }
    ticks += show.ticks
  }

  lost_patience = min(ticks / ticks_per_lost_patience, max_lost_patience)
  Mood.new(@customer.patience - lost_patience, @favorite, warmth, tricks)
}

pub type Line {
  // All six, in the order of their turns, including those who have had theirs.
  pub readonly guests: List<Guest>,
  // The position of whoever is at the stall.
  pub readonly turn: Size = 0,
}
  claim @guests.size == 6 and @turn < 6

  // Everyone is in the line exactly once.
  claim is_permutation(@guests.map(guest => guest.customer), Customer.all)

  // **Nobody is sent back for two turns.** Nobody's turn is more than one later than their place.
  claim every i, guest in @guests { i <= guest.place + 1 }

  // Only the two at the front change places, and nobody behind them has watched anything yet.
  claim every i, guest in @guests {
    if i > @turn + 1 {
      guest.place == i and guest.watched.is_empty()
    } else if i >= @turn {
      guest.watched.size <= @turn + 1 - guest.place
    }
  }

  // Someone has only moved up if the other has been sent back.
  claim if @turn < 5 {
    (@guests[@turn].place > @turn) == (@guests[@turn + 1].place == @turn)
  }

pub fn Line.new(order: [Customer], edit rng: random.Rng) -> Line {
  proved require is_permutation(order, Customer.all)

  claim result.turn == 0 and result.guests.map(guest => guest.customer) == order
  claim every i, guest in result.guests { guest.place == i and guest.watched.is_empty() }

  var guests = List<Guest>()
  for place, customer in order {
    favorite = Trick.all[rng.below(Trick.all.size)]
    guests.push(Guest { customer, place, favorite, rhythm: u8(rng.below(256)) })
  }

  Line { guests }
}

pub fn Line.at_stall(self) -> read Guest { @guests[@turn] }

pub fn Line.next(self) -> read Guest? { @guests.get(@turn + 1) }

// How many are in line behind whoever is at the stall.
pub fn Line.waiting(self) -> Int { @guests.size - 1 - @turn }

// Whoever is at the stall was sent back for the last turn.
pub fn Line.is_insisting(self) -> Bool { @at_stall().place < @turn }

pub fn Line.can_swap(self) -> Bool { @waiting() > 0 and not @is_insisting() }

// The next in line has been sent back, as things stand.
pub spec fn Line.is_swapped(self) -> Bool {
  @turn < 5 and @guests[@turn + 1].place < @guests[@turn].place
}

pub fn Line.swap(edit self) {
  require @can_swap()

  claim has_swapped(old self, self)

  // It can always be undone.
  claim @can_swap() and @is_swapped() != (old self).is_swapped()

  @guests.swap(@turn, @turn + 1)
}

// The two at the front have changed places, and nothing else has changed.
pub spec fn has_swapped(before: Line, after: Line) -> Bool {
  turn = before.turn
  after.turn == turn and turn < 5 and every i in 0..6 {
    from = if i == turn { i + 1 } else if i == turn + 1 { turn } else { i }
    after.guests[i] == before.guests[from]
  }
}

// The next in line has watched this turn, and steps up to the stall.
pub fn Line.advance(edit self, take show: Show) {
  require @waiting() > 0

  claim has_advanced(old self, self) and @at_stall().watched.last() == old show

  // They insist on their turn just when they were sent back for this one.
  claim @is_insisting() == (old self).is_swapped() and not @is_swapped()

  @turn += 1
  @guests[@turn].watched.push(show)
}

// **A customer is changed only by the turns that they watched as next in line.** The next one has
// stepped up with one more turn to remember, and nothing else has changed.
pub spec fn has_advanced(before: Line, after: Line) -> Bool {
  after.turn == before.turn + 1 and every i in 0..6 {
    (was, now) = (before.guests[i], after.guests[i])
    now.customer == was.customer
      and now.place == was.place
      and now.favorite == was.favorite
      and now.rhythm == was.rhythm
      and was.watched.is_prefix_of(now.watched)
      and now.watched.size == was.watched.size + Int(i == after.turn)
  }
}
