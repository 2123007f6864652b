// A customer's eyes and hand, with the reaction delay between them. The only way to move the hand
// is to show a sight to the eyes.
import ./hand { Hand, Sight }

// In ticks.
pub type Delay = Int where 1 <= it <= 25

pub type Reach {
  pub readonly hand: Hand,
  pub readonly delay: Delay,
  // Sights that haven't sunk in yet, oldest first. None stands for a tick before they arrived.
  pub readonly pending: List<Sight?>,
}
  claim @pending.size == @delay

pub fn Reach.new(delay: Delay, rhythm: u8) -> Reach {
  claim result.delay == delay and result.pending.all(sight => sight is none)

  Reach { hand: Hand.new(rhythm), delay, pending: List<Sight?>.filled(delay, none) }
}

// One tick passes: the hand acts on the oldest sight, and `now` joins the end of the line.
pub fn Reach.step(edit self, now: Sight) {
  claim @delay == old @delay
  claim @pending == (old @pending)[1..] + [some(now)]

  // Touch is no quicker than sight, since a hand that has closed stays put for longer than the
  // delay.
  claim if (old @hand).pose is :snapping { @hand.pose is :closed(left) and left > @delay }

  @hand.step(@pending.remove(0))
  @pending.push(now)
}

// What the eyes were shown this many ticks before the latest step, if they were there by then.
pub fn Reach.shown(self, ticks_ago: Size) -> Sight? {
  require ticks_ago < @delay

  @pending[@delay - 1 - ticks_ago]
}

// **Customers don't cheat.** From any state, show a customer two different futures that last up to
// their reaction delay. Their hand does just the same in both.
pub fn hand_ignores_recent_sights(start: Reach, one: [Sight], other: [Sight]) -> Bool {
  require one.size == other.size and one.size <= start.delay

  claim result

  var first = start, second = start
  for tick in 0..one.size {
    // The two futures join the back of the line, and neither has reached the front yet.
    invariant every i in 0..start.delay - tick { first.pending[i] == second.pending[i] }

    first.step(one[tick])
    second.step(other[tick])
  }

  first.hand == second.hand
}
