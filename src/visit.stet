// One customer's time at the stall, where the paddle and the hand meet.
import ./cones { Cones }
import ./customers { Customer, Purse }
import ./hand { Sight }
import ./mood { Mood }
import ./paddle { Direction, Paddle }
import ./reach { Reach }
import ./tricks { Touch, Trick, recognize }

// How far from the middle of the cones a hand can close, and still catch them.
const catch_radius = 2

pub type Move = swing(Direction) | flip | offer

pub type Ending = served | snatched | stormed_off

// The latest trick, with what it did to the customer's delight, and how many ticks ago that was.
pub data Reaction { trick: Trick, is_fresh: Bool, change: Int, age: Int = 0 }

pub type Visit {
  pub readonly customer: Customer,
  pub readonly cones: Cones,
  pub readonly reach: Reach,
  pub readonly mood: Mood,
  pub readonly paddle: Paddle = Paddle.new(),
  // While the hand has hold of the cones, the ticks until its owner notices and pulls them free.
  pub readonly tug: Size? = none,
  pub readonly reaction: Reaction? = none,
  pub readonly ending: Ending? = none,
}

pub fn Visit.new(customer: Customer, favorite: Trick, rhythm: u8, take cones: Cones) -> Visit {
  Visit {
    customer,
    cones,
    reach: Reach.new(customer.delay, rhythm),
    mood: Mood.new(customer.patience, favorite),
  }
}

pub fn Visit.is_held(self) -> Bool { @tug is not none }

pub fn Visit.sight(self) -> Sight {
  Sight {
    tip: @paddle.tip,
    grip: @paddle.grip(),
    has_cone: @cones.on_paddle > 0,
    is_flipped: @paddle.is_flipped,
    is_offered: @paddle.is_offered and @paddle.tip == @paddle.station(),
  }
}

// The mood is frozen once the visit has ended, so this is the tip as of that moment.
pub fn Visit.tip(self) -> Purse {
  match @ending {
    some(:served) => @mood.tip(@customer.purse, false)
    some(:snatched) => @mood.tip(@customer.purse, true)
    some(:stormed_off) | none => 0
  }
}

pub fn Visit.play(edit self, move: Move) {
  if @ending is not none { return }
  match move {
    :swing(direction) => if not @is_held() { @paddle.swing(direction) }
    :flip => if not @is_held() { @paddle.flip() }
    :offer => @paddle.offer()
  }
}

pub fn Visit.tick(edit self) {
  @cones.fall()
  if edit @reaction is some(reaction) { reaction.age += 1 }
  if @ending is not none { return }

  if not @is_held() { @paddle.glide(false) }
  @reach.step(@sight())
  if @feel() is some(touch) { @react(recognize(touch)) }
  @mood.wait()
  if @due_ending() is some(ending) { @end(ending) }
}

fn Visit.is_hand_on_grip(self) -> Bool {
  @reach.hand.at.distance_to(@paddle.grip()) <= catch_radius
}

// Settles what happens between the hand and the real paddle on this tick.
fn Visit.feel(edit self) -> Touch? {
  if @reach.hand.pose is :snapping {
    if @cones.on_paddle == 0 or not @is_hand_on_grip() {
      return :air(@reach.hand.target else panic("a hand only snaps at a target"), @sight())
    }

    @tug = @reach.delay
  } else if @tug is some(left) and left > 0 {
    @tug = left - 1
  }

  none
}

fn Visit.react(edit self, trick: Trick) {
  is_fresh = not @mood.tricks.has(trick)
  before = @mood.delight
  @mood.enjoy(trick)
  @reaction = Reaction { trick, is_fresh, change: @mood.delight - before }
}

fn Visit.due_ending(self) -> Ending? {
  if @is_held() and @paddle.is_offered { return :served }
  if @tug == 0 { return :snatched }
  if @mood.has_had_enough() and not @is_held() { return :stormed_off }
  none
}

fn Visit.end(edit self, ending: Ending) {
  if ending is :served | :snatched { @cones.serve() } else { @cones.return_to_stack() }
  @tug = none
  @ending = ending
}
