// Helpers for tests that play out a visit, or a part of one.
import random
import ./cones { Cones }
import ./customers { Customer }
import ./geometry { Point }
import ./hand { Sight }
import ./mood { Mood }
import ./visit { Move, Visit }
import ./wait_helpers { wait, wait_until, whole_turn }

pub const every_move: List<Move> = [
  :swing(:up),
  :swing(:down),
  :swing(:back),
  :swing(:forward),
  :flip,
  :twist,
  :fetch_cone,
  :fetch_napkin,
  :offer,
]

pub fn pick_move(edit rng: random.Rng, moves: [Move]) -> Move { moves[rng.below(moves.size)] }

// An upright cone whose middle is here, which is where a hand has to close to catch it.
pub fn grip_at(x: Int, y: Int) -> Sight {
  grip = Point { x, y }
  Sight { tip: grip.moved(0, -5), grip, has_cone: true, is_offered: false }
}

// An upright cone whose scoop is here, on the tip of the paddle.
pub fn tip_at(x: Int, y: Int) -> Sight { grip_at(x, y + 5) }

// The customer's favorite trick is the bell.
pub fn visit_with(customer: Customer, nested: Int) -> Visit {
  var cones = Cones.new()
  for _ in 0..nested { cones.nest() }
  Visit.new(customer, Mood.new(customer.patience, :ding_dong), 0, cones)
}

// Makes these moves `lead` ticks before the next lunge lands, and waits for the hand to close.
pub fn dodge(edit visit: Visit, moves: [Move], lead: Size = 5) {
  wait_until(edit visit, now => now.reach.hand.pose == :lunging(lead))
  for move in moves { visit.play(move) }
  wait(edit visit, lead)
}

// Lets the hand catch the cones, and twists out of it.
pub fn twist_free(edit visit: Visit) {
  wait_until(edit visit, now => now.is_held())
  visit.play(:twist)
  visit.tick()
}

pub fn finish(edit visit: Visit) {
  wait_until(edit visit, now => now.ending is not none, whole_turn)
}
