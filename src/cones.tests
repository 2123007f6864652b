const dropped = Point { x: 40, y: 20 }

// The stack, the paddle, the hand, those served and the ground.
fn counts(cones: Cones) -> [Int; 5] {
  [cones.in_stack, cones.on_paddle, cones.in_hand.cone_count(), cones.served, cones.on_ground.size]
}

fn full_paddle() -> Cones {
  var cones = Cones.new()
  while cones.can_nest() { cones.nest() }
  cones
}

test "three cones fit on the paddle" { expect counts(full_paddle()) == [17, 3, 0, 0, 0] }

test "a cone that's left in a hand can be taken back or dropped" {
  var cones = full_paddle()
  cones.leave_outer_in_hand(is_upside_down: false)
  expect counts(cones) == [17, 2, 1, 0, 0]
  cones.take_back()
  expect counts(cones) == [17, 3, 0, 0, 0]
  cones.leave_outer_in_hand(is_upside_down: false)
  cones.drop_from_hand(dropped)
  cones.drop_outer(dropped)
  expect counts(cones) == [17, 1, 0, 0, 2]
}

test "a hand that lets go is empty, and only a cone lands on the ground" {
  var cones = full_paddle()
  held = each(Handful.napkin, Handful.cone(false), Handful.cone(true))
  if held is :cone(is_upside_down) {
    cones.leave_outer_in_hand(is_upside_down)
  } else {
    cones.leave_napkin_in_hand()
  }

  expect cones.in_hand == held
  cones.drop_from_hand(dropped)
  expect cones.in_hand is :nothing
  expect counts(cones) == if held is :napkin { [17, 3, 0, 0, 0] } else { [17, 2, 0, 0, 1] }
}

test "the stack runs out after twenty cones are served" {
  var cones = Cones.new()
  while cones.can_nest() {
    cones.nest()
    cones.serve()
  }

  expect counts(cones) == [0, 0, 0, 20, 0]
}

test "cones that weren't served go back in the stack" {
  var cones = full_paddle()
  cones.return_to_stack()
  expect counts(cones) == [20, 0, 0, 0, 0]
}

test "a dropped cone falls as far as the ground" {
  var cones = full_paddle()
  cones.drop_outer(dropped)
  for _ in 0..50 { cones.fall() }
  expect cones.on_ground == [Point { x: 27, y: 33 }]
}
