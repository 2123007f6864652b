import ./geometry { Point }
import ./visit_helpers { tip_at }

fn flipped_at(x: Int, y: Int) -> Sight { Sight { ..tip_at(x, y), grip: Point { x, y: y - 5 } } }

fn dodge_to(actual: Sight) -> Trick { recognize(:air(tip_at(46, 16), actual)) }

test "a dodge is named for where the cone went" {
  expect dodge_to(tip_at(46, 10)) == :sky_high
  expect dodge_to(tip_at(46, 22)) == :limbo
  expect dodge_to(tip_at(37, 16)) == :reel_in
  expect dodge_to(tip_at(55, 16)) == :nose_tickler
  expect dodge_to(tip_at(27, 10)) == :ding_dong
  expect dodge_to(flipped_at(46, 16)) == :somersault
}

test "a diagonal dodge goes by its longer side, and a tie by its height" {
  expect dodge_to(tip_at(37, 10)) == :reel_in
  expect dodge_to(tip_at(40, 10)) == :sky_high
}

test "a miss that fits several tricks is a False promise, then a Ding dong, then a Somersault" {
  offered = Sight { ..tip_at(55, 16), is_offered: true }
  flipped_at_bell = flipped_at(27, 10)
  flipped_on_high = flipped_at(46, 10)
  expect recognize(:air(offered, each(flipped_at_bell, flipped_on_high, tip_at(27, 10))))
    == :false_promise
  expect dodge_to(flipped_at_bell) == :ding_dong
  expect dodge_to(flipped_on_high) == :somersault
}

test "a promise is only false if the customer had seen it" {
  offered = Sight { ..tip_at(55, 16), is_offered: true }
  expect recognize(:air(offered, tip_at(55, 10))) == :false_promise
  expect dodge_to(offered) == :nose_tickler
}

test "a catch is named for what the hand was left with" {
  expect recognize(:cone(false, false)) == :empty_cone
  expect recognize(:cone(false, true)) == :scoop_thief
  expect recognize(:cone(true, each(true, false))) == :dunce_cap
}
