// Where each of the day's cones is, and what the customer has been left holding. Only this module
// can move one.
import ./geometry { Point }

pub const cones_per_day = 20
pub const max_nested = 3

const ground_y = 33

// What a twist has left in a hand. It holds one thing at most, and a cone is always held straight.
pub type Handful = nothing | napkin | cone(is_upside_down: Bool)

pub fn Handful.cone_count(self) -> Size {
  if self is :cone(_) { 1 } else { 0 }
}

pub type Cones {
  pub readonly in_stack: Size = cones_per_day,
  pub readonly on_paddle: Size = 0,
  // In the hand of the customer at the stall.
  pub readonly in_hand: Handful = :nothing,
  // In the hands of customers who have been served.
  pub readonly served: Size = 0,
  // Where each one lies, or how far it has fallen.
  pub readonly on_ground: List<Point> = [],
}
  // **No cone appears or vanishes.**
  claim @in_stack + @on_paddle + Int(@in_hand is :cone(_)) + @served + @on_ground.size
    == cones_per_day
  claim @on_paddle <= max_nested

  // **Every cone on the ground is inside the picture.**
  claim every at in @on_ground { fits_in_picture(at) }
  claim every method { @follows(old self) }

// A cone that has been served or dropped never comes back.
pub spec fn Cones.follows(self, earlier: Cones) -> Bool {
  @served >= earlier.served and @on_ground.size >= earlier.on_ground.size
}

// Whether all of a dropped cone would show at this point. It's six pixels wide and three high.
pub fn fits_in_picture(at: Point) -> Bool {
  at.is_on_stage() and at.moved(-2, 0).is_on_stage() and at.moved(3, 2).is_on_stage()
}

pub fn Cones.new() -> Cones { Cones {} }

pub fn Cones.has_room(self) -> Bool { @on_paddle < max_nested }

pub fn Cones.can_nest(self) -> Bool { @in_stack > 0 and @has_room() }

// Slides a cone from the stack over those on the paddle.
pub fn Cones.nest(edit self) {
  require @can_nest()

  @in_stack -= 1
  @on_paddle += 1
}

pub fn Cones.leave_outer_in_hand(edit self, is_upside_down: Bool) {
  require @on_paddle > 0 and @in_hand is :nothing

  @on_paddle -= 1
  @in_hand = :cone(is_upside_down)
}

pub fn Cones.leave_napkin_in_hand(edit self) {
  require @in_hand is :nothing

  @in_hand = :napkin
}

pub fn Cones.take_back(edit self) {
  require @in_hand is :cone(_) and @has_room()

  @in_hand = :nothing
  @on_paddle += 1
}

pub fn Cones.drop_outer(edit self, from: Point) {
  require @on_paddle > 0 and fits_in_picture(from)

  @on_paddle -= 1
  @on_ground.push(from)
}

// The hand lets go of whatever it has. A cone falls to the ground, and a napkin is just gone.
pub fn Cones.drop_from_hand(edit self, from: Point) {
  require @in_hand is not :nothing and fits_in_picture(from)

  if @in_hand is :cone(_) { @on_ground.push(from) }
  @in_hand = :nothing
}

// The customer gets the scoop, and every cone that's nested under it.
pub fn Cones.serve(edit self) {
  @served += @on_paddle
  @on_paddle = 0
}

pub fn Cones.return_to_stack(edit self) {
  @in_stack += @on_paddle
  @on_paddle = 0
}

// One tick passes. Cones fall at different slants, so that they don't land in one heap. At the side
// of the picture they drop straight down.
pub fn Cones.fall(edit self) {
  for i in 0..@on_ground.size {
    at = @on_ground[i]
    if at.y < ground_y {
      slanted = at.moved(i % 3 - 1, 1)
      @on_ground[i] = if fits_in_picture(slanted) { slanted } else { at.moved(0, 1) }
    }
  }
}
