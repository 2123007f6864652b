fn Paddle.settle(edit self) {
  for _ in 0..20 { @glide(false) }
}

fn after_swings(directions: [Direction]) -> Paddle {
  var paddle = Paddle.new()
  for direction in directions { paddle.swing(direction) }
  paddle.settle()
  paddle
}

test "a swing glides to the next station" {
  var paddle = after_swings([])
  expect paddle.tip == Point { x: 46, y: 16 }
  paddle.swing(:up)
  paddle.glide(false)
  expect paddle.tip == Point { x: 46, y: 13 }
  paddle.settle()
  expect paddle.tip == Point { x: 46, y: 10 }
}

test "swings stop at the edges" {
  expect after_swings([:up, :up, :back, :back, :back]).tip == bell
  expect after_swings([:down, :down, :forward, :forward]).tip == Point { x: 55, y: 22 }
}

test "a flip takes the cones over the scoop, which stays where it is" {
  var paddle = after_swings([])
  expect paddle.grip() == Point { x: 46, y: 21 }
  paddle.flip()
  paddle.settle()
  expect paddle.grip() == Point { x: 46, y: 11 } and paddle.tip == Point { x: 46, y: 16 }
}

test "an offer is upright and in front, until it's moved" (directions: [Direction]) {
  var paddle = after_swings(directions)
  paddle.flip()
  paddle.offer()
  paddle.settle()
  expect paddle.is_offered and paddle.grip() == Point { x: 55, y: 21 }
  paddle.swing(:forward)
  expect paddle.is_offered
  if each(true, false) { paddle.flip() } else { paddle.swing(each(Direction.up, :down, :back)) }
  expect not paddle.is_offered
}

test "fetching goes to the supplies, and comes back to the same station" {
  var paddle = after_swings([:down])
  for _ in 0..20 { paddle.glide(true) }
  expect paddle.tip == supplies
  paddle.settle()
  expect paddle.tip == Point { x: 46, y: 22 }
}

test "halfway between two rows, a recoil takes the middle one, wherever it was headed" {
  var paddle = after_swings([])
  paddle.swing(each(Direction.up, :down))
  paddle.glide(false)
  for _ in 0..each(0..3) { paddle.swing(each(Direction.up, :down)) }
  paddle.recoil()
  expect paddle.station() == Point { x: 37, y: 16 }
}
