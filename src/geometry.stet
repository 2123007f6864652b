// Positions on the stage, in pixels from its top left corner. The seller is on the left.

pub const stage_width = 80
pub const stage_height = 36

pub data Point { x: Int, y: Int }

pub fn Point.is_on_stage(self) -> Bool { 0 <= @x < stage_width and 0 <= @y < stage_height }

pub fn Point.moved(self, right: Int, down: Int) -> Point { Point { x: @x + right, y: @y + down } }

// The larger of the gaps across and down, which is how both the paddle and a hand move.
pub fn Point.distance_to(self, other: Point) -> Int {
  max((@x - other.x).abs(), (@y - other.y).abs())
}

// Moves at most `speed` pixels on each axis, and never past the target.
pub fn Point.toward(self, target: Point, speed: Size) -> Point {
  @moved((target.x - @x).clamp(-speed, speed), (target.y - @y).clamp(-speed, speed))
}

// The point that's `part / whole` of the way to the target.
pub fn Point.partway(self, target: Point, part: Int, whole: Int) -> Point {
  require whole > 0

  @moved((target.x - @x) * part / whole, (target.y - @y) * part / whole)
}

test "a point moves toward its target without passing it" {
  start = Point { x: 0, y: 10 }
  expect start.toward(Point { x: 9, y: 8 }, 3) == Point { x: 3, y: 8 }
  expect start.distance_to(Point { x: 9, y: 8 }) == 9
  expect start.partway(Point { x: 8, y: 2 }, 1, 4) == Point { x: 2, y: 8 }
}
