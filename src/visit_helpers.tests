// Helpers for tests that play out a visit.
import ./cones { Cones }
import ./customers { Customer }
import ./mood { Mood }
import ./visit { Move, Visit }
import ./wait_helpers { wait, wait_until, whole_turn }

// The customer's favorite trick is the bell.
pub fn visit_with(customer: Customer, nested: Int) -> Visit {
  var cones = Cones.new()
  for _ in 0..nested { cones.nest() }
  Visit.new(customer, Mood.new(customer.patience, :ding_dong), 0, cones)
}

// Makes these moves `lead` ticks before the next lunge lands, and waits for the hand to close.
pub fn dodge(edit visit: Visit, moves: [Move], lead: Size = 5) {
  wait_until(edit visit, now => now.reach.hand.pose == :lunging(lead))
  for move in moves { visit.play(move) }
  wait(edit visit, lead)
}

// Lets the hand catch the cones, and twists out of it.
pub fn twist_free(edit visit: Visit) {
  wait_until(edit visit, now => now.is_held())
  visit.play(:twist)
  visit.tick()
}

pub fn finish(edit visit: Visit) {
  wait_until(edit visit, now => now.ending is not none, whole_turn)
}
