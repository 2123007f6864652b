// One customer's time at the stall, where the paddle and the hand meet.
part visit_terms, visit_proofs

import ./cones { Cones, fits_in_picture, max_nested }
import ./customers { Customer, Purse }
import ./geometry { Point }
import ./hand { Hand, Sight, closed_ticks }
import ./mood { Mood, is_moved_by, most_ticks_bought }
import ./paddle { Direction, Paddle, supplies }
import ./reach { Reach }
import ./tricks { Touch, Trick, recognize }

// How far from the middle of the cones a hand can close, and still catch them. The scoop has to
// come as near to an empty cone's mouth to pick it up.
const catch_radius = 2

// How far an empty cone's mouth is from the hand that holds it. The mouth is where the scoop would
// sit, and scene.stet draws the cone from this too.
pub const hand_to_mouth = 5

// A dodge is a close shave if the cones were still there to be caught this many ticks earlier.
pub const close_shave_ticks = 2

// A twist loosens the outer layer for this many ticks. If no hand has it by then, it falls off.
const twist_ticks = 5

// No visit can be dragged out for longer than this many ticks, which is under two minutes. It's
// proved, and not enforced.
pub const longest_visit = 2600

pub type Move = swing(Direction) | flip | twist | fetch_cone | fetch_napkin | offer

pub type Ending = served | snatched | stormed_off | out_of_cones

// A napkin on the paddle is always outside the cones.
pub type Napkin = absent | wanted | wrapped

// The latest trick, with what it did to the customer's delight, and how many ticks ago that was.
pub data Reaction { trick: Trick, is_fresh: Bool, is_close_shave: Bool, change: Int, age: Int = 0 }

pub type Visit {
  pub readonly customer: Customer,
  pub readonly cones: Cones,
  pub readonly reach: Reach,
  pub readonly mood: Mood,
  pub readonly paddle: Paddle = Paddle.new(),
  pub readonly napkin: Napkin = :absent,
  // The cones that the paddle is on its way to fetch.
  cones_wanted: Size = 0,
  // The ticks that are left of a twist.
  pub readonly twist: Size = 0,
  // While the hand has hold of the cones, the ticks until its owner notices and pulls them free.
  pub readonly tug: Size? = none,
  pub readonly reaction: Reaction? = none,
  pub readonly ending: Ending? = none,
}

pub fn Visit.new(customer: Customer, take mood: Mood, rhythm: u8, take cones: Cones) -> Visit {
  proved require cones.in_hand is :nothing
  proved require mood.delight <= 50 and 0 <= mood.patience <= customer.patience

  claim result.is_sound() and result.customer == customer and result.cones == old cones
  claim result.ticks_left() <= longest_visit
  claim result.mood == old mood

  Visit { customer, cones, reach: Reach.new(customer.delay, rhythm), mood }
}

pub fn Visit.is_held(self) -> Bool { @tug is not none }

pub fn Visit.has_scoop(self) -> Bool { @ending is some(:served | :snatched) }

pub fn Visit.sight(self) -> Sight {
  Sight {
    tip: @paddle.tip,
    grip: @paddle.grip(),
    has_cone: @cones.on_paddle > 0,
    is_offered: @paddle.is_held_out(),
  }
}

// The mood is frozen once the visit has ended, so this is the tip as of that moment.
pub fn Visit.tip(self) -> Purse {
  claim result <= @customer.purse
  claim if result > 0 { @has_scoop() }
  claim if @has_scoop() { result == @mood.tip(@customer.purse, @ending == :snatched) }

  match @ending {
    some(:served) => @mood.tip(@customer.purse, false)
    some(:snatched) => @mood.tip(@customer.purse, true)
    some(:stormed_off | :out_of_cones) | none => 0
  }
}

pub fn Visit.play(edit self, move: Move) {
  claim if (old self).is_sound() { @is_sound() }

  // No key scores by itself, moves the hand or a cone, or changes a tip.
  claim @mood == old @mood and @reach == old @reach and @cones == old @cones
  claim @ending == old @ending and @customer == old @customer

  // Only Space twists, and only Enter offers. Any other move that does something withdraws the
  // offer, and no key gets the paddle out of a hand.
  claim @twist
    == if move is :twist and old @twist == 0 and @ending is none { 5 } else { old @twist }
  claim if move is :offer and @ending is none { @paddle.is_offered }
  claim if @paddle.is_offered { move is :offer or (old @paddle).is_offered }
  claim if @paddle.is_offered and move is not :offer { self == old self }
  claim @napkin == old @napkin
    or (move is :fetch_napkin and old @napkin is :absent and @napkin is :wanted)
  claim @tug == old @tug and @paddle.grip() == (old @paddle).grip()
  claim if @is_held() {
    @paddle.station() == (old @paddle).station()
      and @paddle.is_flipped == (old @paddle).is_flipped
      and @napkin == old @napkin
      and @cones_wanted == old @cones_wanted
  }

  // **A key that can do nothing never withdraws an offer.** One that does has sent the paddle
  // somewhere else, turned it over, or begun a twist or a fetch.
  claim if (old @paddle).is_offered and not @paddle.is_offered {
    @paddle.station() != (old @paddle).station()
      or @paddle.is_flipped != (old @paddle).is_flipped
      or @twist > old @twist
      or (@cones_wanted > old @cones_wanted
        and @cones_wanted <= @cones.in_stack
        and @cones.on_paddle + @cones_wanted <= 3)
      or (@napkin != old @napkin and @cones.on_paddle + @cones_wanted > 0)
  }

  // After a twist, it takes a swing, a flip or an offer to allow a pick-up, and any of them will.
  claim if @ending is none and not @is_held() {
    @paddle.is_recoiling
      == ((old @paddle).is_recoiling and move is :twist | :fetch_cone | :fetch_napkin)
  }

  if @ending is not none { return }
  match move {
    :offer => if @is_held() { @paddle.give_in() } else { @paddle.offer() }
    :twist => if @twist == 0 {
      @paddle.withdraw_offer()
      @twist = twist_ticks
    }
    _ if @is_held() => {}
    :swing(direction) => @paddle.swing(direction)
    :flip => @paddle.flip()
    :fetch_cone => if @cones_wanted < min(@cones.in_stack, max_nested - @cones.on_paddle) {
      @paddle.withdraw_offer()
      @cones_wanted += 1
    }
    :fetch_napkin => if @napkin is :absent and @cones.on_paddle + @cones_wanted > 0 {
      @paddle.withdraw_offer()
      @napkin = :wanted
    }
  }
}

// The claims follow a tick through: the hand moves, it feels something, the cones change places,
// the mood responds, and the visit may end. The last few rule out harm, whatever those rules say.
pub fn Visit.tick(edit self) {
  proved require @is_sound()

  claim @is_sound() and @customer == old @customer

  // The hand gets one step, which acts on the oldest sight and not on the paddle as it is now.
  claim if old @ending is none {
    @reach.hand == hand_after((old @reach).hand, (old @reach).pending[0])
      and @reach.pending[..@reach.delay - 1] == (old @reach).pending[1..]
      and @reach.pending.last() is some(some(newest))
      and is_picture_of(newest, old self, self)
  }

  // The hand is left with what it felt, and a catch or a twist runs its course.
  claim if felt(old self, self) is some(touch) { shows_outcome(touch, old self, self) }
  claim @tug == if @ending is none { tug_for(old self, self) } else { none }
  claim if old @ending is none { twists_fairly(old self, self) }

  // A twist that works sends the paddle back from the hand, along the nearest row, and withdraws
  // any offer. A tick does nothing else to an offer, or to where the paddle is headed. So only a
  // key can end the recoil, and allow a pick-up.
  claim if felt(old self, self) is some(:napkin | :cone(_, _)) {
    4 <= @paddle.tip.x - @paddle.station().x <= 14
      and is_nearest_row(@paddle.station().y, @paddle.tip.y)
      and @paddle.is_recoiling
      and not @paddle.is_offered
  } else {
    @paddle.station() == (old @paddle).station()
      and @paddle.is_recoiling == (old @paddle).is_recoiling
      and @paddle.is_offered == (old @paddle).is_offered
  }

  // **Each cone goes where the play sends it.**
  claim has_moved_cones_fairly(old self, self)

  // **A trick is something that happened to the hand.** Each miss, twisted catch and take-back
  // scores once, and nothing else does. But **serving isn't a trick,** so `scored` is none while an
  // offer stands, here and in the next two claims.
  claim match scored(old self, self) {
    some(touch) => @mood.tricks == (old @mood).tricks + [recognize(touch)]
    none => @mood.tricks == (old @mood).tricks
  }

  // The mood changes by one tick of waiting and that trick, and by nothing else. So **a close shave
  // comes only from a miss that scores, and pays once.**
  claim if old @ending is none {
    @mood == mood_after(old @mood, scored(old self, self), is_shaved(old self, self))
      and @mood.patience == (old @mood).patience - 1
  }

  // The reaction is to the latest trick. It has the whole change, and marks just the close shaves.
  claim match scored(old self, self) {
    some(touch) => @reaction is some(last)
      and last.trick == recognize(touch)
      and last.is_close_shave == is_shaved(old self, self)
      and last.change == @mood.delight - mood_after(old @mood, none, false).delight
      and last.age == 0
    none => @reaction == (old @reaction).map(last => Reaction { ..last, age: last.age + 1 })
  }

  // A visit ends just when it's due to, and every tick brings that nearer. Then its tip is final.
  claim if old @ending is none {
    @ending == ending_for(old self, self) and @ticks_left() < (old self).ticks_left()
  } else {
    @ending == old @ending and @mood == old @mood
  }

  // However the mood is worked out, **fresh tricks build delight, and repeats wear it down.**
  // Without one, delight holds while there's patience left, and never rises.
  claim match scored(old self, self) {
    some(touch) => is_moved_by(recognize(touch), old @mood, @mood)
    none => @mood.delight == (old @mood).delight
      or (@mood.patience < 0 and @mood.delight == (old @mood).delight - 1)
  }

  // However the cones are moved, nobody who tips goes without one, and none comes back.
  claim if old @ending is none and @has_scoop() { @cones.served > (old @cones).served }
  claim @cones.follows(old @cones)

  @cones.fall()
  if edit @reaction is some(reaction) { reaction.age += 1 }
  if @ending is not none { return }

  if not @is_held() { @move_paddle() }
  @reach.step(@sight())
  if @reach.hand.pose is not :closed(_) { @let_go() }
  touch = @feel()
  @unwind_twist()
  @mood.wait()

  // A twist that worked has withdrawn any offer by now.
  if touch is some(felt) and not @paddle.is_offered {
    @react(recognize(felt), is_close_shave: felt is :air(_, _) and @was_nearly_caught())
  } else if @due_ending() is some(ending) {
    @end(ending)
  }
}

fn Visit.move_paddle(edit self) {
  @paddle.glide(is_fetching: @cones_wanted > 0 or @napkin is :wanted)
  if @paddle.tip != supplies { return }

  if @cones_wanted > 0 {
    @cones_wanted -= 1

    // A cone that was taken back on the way here may have filled the paddle.
    if @cones.can_nest() { @cones.nest() }
  } else if @napkin is :wanted {
    @napkin = if @cones.on_paddle > 0 { :wrapped } else { :absent }
  }
}

// The hand drops whatever it was fooled with.
fn Visit.let_go(edit self) {
  if @cones.in_hand is not :nothing { @cones.drop_from_hand(@reach.hand.at) }
}

fn Visit.is_hand_on_grip(self) -> Bool {
  @reach.hand.at.distance_to(@paddle.grip()) <= catch_radius
}

// Where the scoop would sit in the empty cone that the hand holds.
fn Visit.mouth(self, is_upside_down: Bool) -> Point {
  @reach.hand.at.moved(0, if is_upside_down { hand_to_mouth } else { -hand_to_mouth })
}

fn Visit.can_pick_up(self) -> Bool {
  // The scoop may still be near the mouth as it draws away, which isn't a take-back.
  @cones.in_hand is :cone(is_upside_down)
    and @cones.has_room()
    and @paddle.tip.distance_to(@mouth(is_upside_down)) <= catch_radius
    and not @paddle.is_recoiling
}

// Whether the hand would have the cones, if they had stayed where they were a moment ago.
fn Visit.was_nearly_caught(self) -> Bool {
  @reach.shown(ticks_ago: close_shave_ticks) is some(then)
    and then.has_cone
    and @reach.hand.at.distance_to(then.grip) <= catch_radius
}

// Settles what happens between the hand and the real paddle on this tick.
fn Visit.feel(edit self) -> Touch? {
  if @reach.hand.pose is :snapping {
    if @cones.on_paddle == 0 or not @is_hand_on_grip() {
      return :air(@reach.hand.target else panic("a hand only snaps at a target"), @sight())
    }

    @tug = @reach.delay
  } else if @tug is some(left) and left > 0 {
    @tug = left - 1
  }

  if @is_held() and @twist > 0 { return @slip_free() }

  if @can_pick_up() {
    @cones.take_back()
    return :cone_taken
  }

  none
}

// Leaves the outer layer in the hand, and draws the paddle back to show what happened.
fn Visit.slip_free(edit self) -> Touch {
  @tug = none
  @twist = 0
  @paddle.recoil()
  if @napkin is :wrapped {
    @napkin = :absent
    @cones.leave_napkin_in_hand()
    return :napkin
  }

  is_upside_down = @paddle.is_upside_down()
  @cones.leave_outer_in_hand(is_upside_down)
  :cone(is_upside_down, @cones.on_paddle == 0)
}

// The last cone sticks to the scoop, so it only comes off in a hand.
fn Visit.unwind_twist(edit self) {
  if @twist == 0 { return }
  @twist -= 1
  if @twist > 0 { return }

  if @napkin is :wrapped {
    @napkin = :absent
  } else if @cones.on_paddle > 1 {
    @cones.drop_outer(@paddle.grip())
  }
}

fn Visit.react(edit self, trick: Trick, is_close_shave: Bool) {
  proved require if is_close_shave { trick.is_dodge() }

  is_fresh = not @mood.tricks.has(trick)
  before = @mood.delight
  @mood.enjoy(trick, is_close_shave)
  @reaction = Reaction { trick, is_fresh, is_close_shave, change: @mood.delight - before }
}

fn Visit.due_ending(self) -> Ending? {
  if @is_held() and @paddle.is_offered { return :served }
  if @tug == 0 { return :snatched }
  if @mood.has_had_enough() and not @is_held() { return :stormed_off }
  if @cones.in_stack + @cones.on_paddle + @cones.in_hand.cone_count() == 0 { return :out_of_cones }
  none
}

fn Visit.end(edit self, ending: Ending) {
  @let_go()
  if ending is :served | :snatched { @cones.serve() } else { @cones.return_to_stack() }
  @napkin = :absent
  @tug = none
  @ending = ending
}
