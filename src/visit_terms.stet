// The terms that the claims in visit.stet are written in. None of this runs in the game.
//
// `before` and `after` are the visit at the two ends of a tick. These terms don't call the code
// that decides a catch or an ending, and write its numbers out, so that a slip there isn't repeated
// here.
part of visit

// What holds between ticks. It can't be a claim on the type, since a tick breaks it partway
// through.
pub spec fn Visit.is_sound(self) -> Bool {
  is_holding = @cones.in_hand is not :nothing
  @reach.delay == @customer.delay
    and has_reach_in_picture(self)
    and (@cones.in_hand is not :cone(_) or @cones.in_hand == :cone(@reaction?.trick == :dunce_cap))
    and (not is_holding or ticks_closed(@reach.hand) > 0)
    and (@napkin is not :wrapped or @cones.on_paddle > 0)
    and (@ending is none or (@cones.on_paddle == 0 and not is_holding))
    and if @tug is some(left) {
      0 < left <= @reach.delay
        and left < ticks_closed(@reach.hand)
        and @cones.on_paddle > 0
        and is_on_grip(self)
        and not is_holding
    }
}

// There's room to drop a cone where the hand is, and at everything that it will go for.
spec fn has_reach_in_picture(visit: Visit) -> Bool {
  fits_in_picture(visit.reach.hand.at)
    and is_seen_in_picture(visit.reach.hand.target)
    and every seen in visit.reach.pending { is_seen_in_picture(seen) }
}

spec fn is_seen_in_picture(seen: Sight?) -> Bool {
  if seen is some(sight) {
    sight.tip.is_on_stage() and fits_in_picture(sight.grip) and sight.grip.x <= 55
  }
}

// The ticks until the hand opens.
spec fn ticks_closed(hand: Hand) -> Int {
  match hand.pose {
    :snapping => closed_ticks + 1
    :closed(left) => left
    else => 0
  }
}

spec fn is_on_grip(visit: Visit) -> Bool {
  (at, grip) = (visit.reach.hand.at, visit.paddle.grip())
  -2 <= at.x - grip.x <= 2 and -2 <= at.y - grip.y <= 2
}

// The scoop is at the open end of the empty cone. That's above the hand, or below it if the twist
// was a Dunce cap. Which way up the paddle is now doesn't come into it.
spec fn is_at_mouth(before: Visit, after: Visit) -> Bool {
  (at, scoop) = (after.reach.hand.at, after.paddle.tip)
  mouth_y = if before.reaction?.trick == :dunce_cap { at.y + 5 } else { at.y - 5 }
  -2 <= scoop.x - at.x <= 2 and -2 <= scoop.y - mouth_y <= 2
}

// The rows are at 10, 16 and 22, and the middle one wins a tie.
spec fn is_nearest_row(row: Int, height: Int) -> Bool {
  if row == 16 { -3 <= height - row <= 3 } else { -3 < height - row < 3 }
}

// The sight shows the paddle where it has got to on this tick. It shows an offer just when the
// player has made one, and the cone has come to rest the right way up.
spec fn is_picture_of(sight: Sight, before: Visit, after: Visit) -> Bool {
  sight.tip == after.paddle.tip
    and sight.grip == after.paddle.grip()
    and sight.has_cone == (before.cones.on_paddle > 0 or has_fetched_cone(before, after))
    and sight.is_offered
      == (before.paddle.is_offered
        and sight.tip == before.paddle.station()
        and sight.grip == sight.tip.moved(0, 5))
}

spec fn has_fetched_cone(before: Visit, after: Visit) -> Bool {
  is_at_supplies(before, after)
    and before.cones_wanted > 0
    and before.cones.in_stack > 0
    and before.cones.on_paddle < 3
}

spec fn is_at_supplies(before: Visit, after: Visit) -> Bool {
  before.ending is none and after.paddle.tip == supplies
}

// The hand has the cones on this tick, whether it has just caught them or already had.
spec fn has_hold(before: Visit, after: Visit) -> Bool {
  before.tug is not none
    or (after.reach.hand.pose is :snapping and before.cones.on_paddle > 0 and is_on_grip(after))
}

// What happened to the hand on this tick, going by where it and the paddle are.
spec fn felt(before: Visit, after: Visit) -> Touch? {
  if before.ending is not none { return none }
  if has_hold(before, after) {
    if before.twist == 0 { return none }
    if before.napkin is :wrapped { return :napkin }
    return :cone(after.paddle.grip().y < after.paddle.tip.y, before.cones.on_paddle == 1)
  }

  hand = after.reach.hand
  if hand.pose is :snapping
      and hand.target is some(seen)
      and after.reach.pending.last() is some(some(now)) {
    return :air(seen, now)
  }

  is_still_in_hand = before.cones.in_hand is :cone(_) and hand.pose is :closed(_)
  is_swung_in = is_at_mouth(before, after) and not before.paddle.is_recoiling
  if is_still_in_hand and before.cones.on_paddle < 3 and is_swung_in { :cone_taken } else { none }
}

// What the hand felt, if that counts as a trick. An offer spoils any but a twist, which withdraws
// it.
spec fn scored(before: Visit, after: Visit) -> Touch? {
  touch = felt(before, after)
  if before.paddle.is_offered and touch is some(:air(_, _) | :cone_taken) { none } else { touch }
}

// A miss scores on this tick, and the hand has closed where the cones were two ticks ago. The
// newest sight before this tick is one tick old.
spec fn is_shaved(before: Visit, after: Visit) -> Bool {
  at = after.reach.hand.at
  scored(before, after) is some(:air(_, _))
    and before.reach.pending[before.reach.pending.size - 2] is some(then)
    and then.has_cone
    and -2 <= at.x - then.grip.x <= 2
    and -2 <= at.y - then.grip.y <= 2
}

// The hand is left with just what it felt, and the paddle is free.
spec fn shows_outcome(touch: Touch, before: Visit, after: Visit) -> Bool {
  (was, now) = (before.cones, after.cones)
  after.tug is none and match touch {
    :air(_, _) => now.in_hand is :nothing
    :napkin => now.in_hand is :napkin and after.napkin is :absent and now.on_paddle == was.on_paddle
    :cone(_, _) => now.in_hand is :cone(_) and now.on_paddle == was.on_paddle - 1
    // A twist that runs out on the same tick may drop the cone again. If an offer picks it up as
    // they storm off, it goes back in the stack.
    :cone_taken => now.in_hand is :nothing
      and (now.on_paddle == was.on_paddle + 1 or before.twist == 1 or after.ending == :stormed_off)
  }
}

// Says how many cones each place has after the tick. The paddle has the rest of the twenty.
spec fn has_moved_cones_fairly(before: Visit, after: Visit) -> Bool {
  (was, now) = (before.cones, after.cones)
  touch = felt(before, after)
  is_over = after.ending is not none

  held = Int(was.in_hand is :cone(_))
  fetched = Int(has_fetched_cone(before, after))
  peeled = Int(touch is some(:cone(_, _)))
  taken_back = Int(touch is some(:cone_taken))
  is_open = is_over or after.reach.hand.pose is not :closed(_)
  let_go = if is_open { held - taken_back } else { 0 }
  nested = was.on_paddle + fetched + taken_back

  // A napkin comes off before any cone, and the last cone only comes off in a hand.
  is_wrapped = before.napkin is :wrapped
    or (before.napkin is :wanted and is_at_supplies(before, after) and before.cones_wanted == 0)
  twisted_off = Int(is_idle_twist(before, after) and not is_wrapped and nested > 1)

  handed_over = if after.ending is some(:served | :snatched) { nested } else { 0 }
  put_back = if after.ending is some(:stormed_off) { nested - twisted_off } else { 0 }
  now.in_stack == was.in_stack - fetched + put_back
    and Int(now.in_hand is :cone(_)) == held + peeled - taken_back - let_go
    and now.served == was.served + handed_over
    and now.on_ground.size == was.on_ground.size + let_go + twisted_off
}

// A twist runs out on this tick, and no hand has taken hold.
spec fn is_idle_twist(before: Visit, after: Visit) -> Bool {
  before.ending is none and before.twist == 1 and not has_hold(before, after)
}

// A twist runs down a tick at a time unless a catch uses it up. Either way it takes the napkin off.
spec fn twists_fairly(before: Visit, after: Visit) -> Bool {
  is_used = before.twist > 0 and has_hold(before, after)
  after.twist == if is_used { 0 } else { max(before.twist - 1, 0) }
    and if before.napkin is :wrapped and after.ending is none {
      (after.napkin is :absent) == (is_used or is_idle_twist(before, after))
    }
}

// The ticks that the player has left to get out of a catch.
spec fn tug_for(before: Visit, after: Visit) -> Int? {
  if not has_hold(before, after) or before.twist > 0 { return none }
  if before.tug is some(left) { left - 1 } else { before.customer.delay }
}

// How the visit ends on this tick, if it does. Nobody leaves in the middle of a trick.
spec fn ending_for(before: Visit, after: Visit) -> Ending? {
  if scored(before, after) is not none { return none }
  if has_hold(before, after) {
    if before.paddle.is_offered { return :served }
    return if before.tug == 1 { :snatched } else { none }
  }

  if after.mood.delight == 0 and after.mood.patience <= -75 { return :stormed_off }
  if after.cones.served + after.cones.on_ground.size == 20 { :out_of_cones } else { none }
}

// The visit can't last longer than this. The mood has to sour, which each fresh trick can put off
// once, by the time that it buys and the longest reprieve. Then only the reprieve is left.
pub spec fn Visit.ticks_left(self) -> Int {
  if @ending is not none { return 0 }
  souring = @mood.ticks_to_sour()
  souring
    + (most_ticks_bought + longest_reprieve) * @mood.fresh_tricks()
    + if souring > 0 { longest_reprieve } else { reprieve(self) }
}

const longest_reprieve = 30

// A customer who has had enough stays only for as long as something happens on every tick. At most
// that's a catch, a tug, a twist and a take-back.
spec fn reprieve(visit: Visit) -> Int {
  if visit.tug is some(left) { return left + 2 }
  if visit.cones.in_hand is :cone(_) { return 2 }
  if ticks_closed(visit.reach.hand) > 0 { 1 } else { longest_reprieve }
}

// These stand in for methods that edit, which a claim can't call.
fn hand_after(take before: Hand, seen: Sight?) -> Hand {
  before.step(seen)
  before
}

fn mood_after(take before: Mood, touch: Touch?, is_close_shave: Bool) -> Mood {
  proved require if is_close_shave { touch is some(:air(_, _)) }

  before.wait()
  if touch is some(felt) { before.enjoy(recognize(felt), is_close_shave) }
  before
}
