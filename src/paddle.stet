// The long paddle. The scoop sticks to its tip, and the cones stick to the scoop.
//
// A terminal doesn't report when a key is released, so each swing sends the tip on to the next of
// twelve stations, and it glides there.
import ./geometry { Point }

pub type Direction = up | down | back | forward

type Column = Int where 0 <= it <= 3
type Row = Int where 0 <= it <= 2
type Turn = Int where 0 <= it <= 4

const column_x = [27, 37, 46, 55]
const row_y = [10, 16, 22]
const half_a_swing = 5
const half_a_row = 3
const speed = 3

// The way from the scoop to the middle of the cones, at each stage of a flip.
const cone_offsets = [(0, 5), (-4, 4), (-5, 0), (-4, -4), (0, -5)]
const upside_down = 4

// The bell hangs over the top station at the back.
pub const bell = Point { x: column_x[0], y: row_y[0] }

// Where the tip goes to pick up a cone or a napkin.
pub const supplies = Point { x: 20, y: 14 }

pub type Paddle {
  pub readonly tip: Point = Point { x: column_x[2], y: row_y[1] },
  // Which way up the cones are headed. They take four ticks to get there.
  pub readonly is_flipped: Bool = false,
  // Held out for the customer to take. Any other move that does something withdraws the offer.
  pub readonly is_offered: Bool = false,
  // A twist has drawn it back, and the player hasn't swung, flipped or offered it since.
  pub readonly is_recoiling: Bool = false,
  column: Column = 2,
  row: Row = 1,
  turn: Turn = 0,
}
  claim supplies.x <= @tip.x <= column_x[3] and row_y[0] <= @tip.y <= row_y[2]
  claim not (@is_offered and @is_recoiling)

pub fn Paddle.new() -> Paddle { Paddle {} }

pub fn Paddle.station(self) -> Point { Point { x: column_x[@column], y: row_y[@row] } }

pub fn Paddle.is_drawn_back(self) -> Bool { @column == 0 }

// More than halfway over.
pub fn Paddle.is_upside_down(self) -> Bool { @turn > upside_down / 2 }

// An offer shows once the paddle has come to rest, the right way up.
pub fn Paddle.is_held_out(self) -> Bool { @is_offered and @tip == @station() and @turn == 0 }

// Where a hand has to close to catch the cones.
pub fn Paddle.grip(self) -> Point {
  claim never panics

  // The cones hang below the scoop, and go round the back of it as it flips.
  claim result.x <= @tip.x and 4 <= result.distance_to(@tip) <= 5
  claim (result == @tip.moved(0, 5)) == (@turn == 0)
  claim (result == @tip.moved(0, -5)) == (@turn == upside_down)

  (right, down) = cone_offsets[@turn]
  @tip.moved(right, down)
}

// Whether there's a station in that direction, beyond the one that it's headed for.
pub fn Paddle.can_swing(self, direction: Direction) -> Bool {
  match direction {
    :up => @row > 0
    :down => @row < row_y.size - 1
    :back => @column > 0
    :forward => @column < column_x.size - 1
  }
}

pub fn Paddle.swing(edit self, direction: Direction) {
  @is_recoiling = false
  if not @can_swing(direction) { return }

  @is_offered = false
  match direction {
    :up => @row -= 1
    :down => @row += 1
    :back => @column -= 1
    :forward => @column += 1
  }
}

pub fn Paddle.flip(edit self) {
  @is_offered = false
  @is_recoiling = false
  @is_flipped = not @is_flipped
}

// Holds the ice cream out in front of the customer, the right way up.
pub fn Paddle.offer(edit self) {
  @is_offered = true
  @is_recoiling = false
  @is_flipped = false
  @column = column_x.size - 1
  @row = 1
}

// Offers the ice cream where it is, to a hand that already has hold of it.
pub fn Paddle.give_in(edit self) {
  @is_offered = true
  @is_recoiling = false
}

pub fn Paddle.withdraw_offer(edit self) { @is_offered = false }

// Draws back one station from the one that it's nearest, wherever it was headed. Halfway between
// two rows, it takes the middle one.
pub fn Paddle.recoil(edit self) {
  @is_offered = false
  @is_recoiling = true
  @column = column_x.find_last_where(x => x + half_a_swing <= @tip.x) else 0
  below_middle = @tip.y - row_y[1]
  @row = if below_middle < -half_a_row { 0 } else if below_middle > half_a_row { 2 } else { 1 }
}

// Moves for one tick, toward the supplies or else toward its station.
pub fn Paddle.glide(edit self, is_fetching: Bool) {
  @tip = @tip.toward(if is_fetching { supplies } else { @station() }, speed)
  @turn = if @is_flipped { min(@turn + 1, upside_down) } else { max(@turn - 1, 0) }
}
