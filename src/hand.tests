import ./visit_helpers { grip_at }
import ./wait_helpers { steps_until }

// Shows the hand one sight until it takes a pose, and returns how many ticks that took.
fn Hand.watch(edit self, sight: Sight, until: fn(Pose) -> Bool) -> Int {
  steps_until(edit self, now => until(now.pose), (edit now) => now.step(sight), limit: 100)
}

test "a hand winds up, lunges and closes on a cone that holds still" (rhythm: u8) {
  var hand = Hand.new(rhythm)
  sight = grip_at(46, 21)
  _ = hand.watch(sight, pose => pose is :winding_up(_))
  expect 8 <= hand.watch(sight, pose => pose is :lunging(_)) <= 16
  expect hand.watch(sight, pose => pose is :snapping) == lunge_ticks
  expect hand.at == sight.grip
}

test "a lunge starts beside the cone, and closes in a pixel at a time" {
  var hand = Hand.new(0)
  sight = grip_at(37, 15)
  _ = hand.watch(sight, pose => pose is :lunging(_))
  expect hand.at == Point { x: 46, y: 15 }
  for _ in 0..lunge_ticks {
    before = hand.at
    hand.step(sight)
    expect 0 <= before.x - hand.at.x <= 1
  }
}

test "the wind-up varies from try to try, and is short for an offer" (rhythm: u8) {
  var hand = Hand.new(rhythm), lengths = Set<Int>()
  sight = Sight { ..grip_at(55, 21), is_offered: each(false, true) }
  for _ in 0..8 {
    _ = hand.watch(sight, pose => pose is :winding_up(_))
    lengths.add(hand.watch(sight, pose => pose is :lunging(_)))
  }

  expect if sight.is_offered { lengths == Set.of([4]) } else { lengths.size > 1 }
}

test "a cone that keeps moving isn't pounced on" {
  var hand = Hand.new(0)
  for tick in 0..100 {
    hand.step(grip_at(46, 20 + tick % 2))
    expect hand.pose is :stalking
  }
}

test "a move that's seen during the wind-up calls the lunge off" {
  var hand = Hand.new(0)
  _ = hand.watch(grip_at(46, 21), pose => pose is :winding_up(_))
  hand.step(grip_at(46, 18))
  expect hand.pose is :stalking
}

test "a move that's seen during the lunge is followed" {
  var hand = Hand.new(0)
  _ = hand.watch(grip_at(46, 21), pose => pose is :lunging(_))
  _ = hand.watch(grip_at(46, 15), pose => pose is :snapping)
  expect hand.at == Point { x: 46, y: 15 }
}

test "a hand rests if the cone is too far away, or there's only a scoop" {
  var hand = Hand.new(0)
  _ = hand.watch(grip_at(46, 21), pose => pose is :lunging(_))
  sight = each(grip_at(27, 21), Sight { ..grip_at(46, 21), has_cone: false })
  for _ in 0..20 { hand.step(sight) }
  expect hand.pose is :resting and hand.at == rest
}

test "a closed hand stays where it is for a while" {
  var hand = Hand.new(0)
  _ = hand.watch(grip_at(46, 21), pose => pose is :closed(_))
  for _ in 1..closed_ticks { hand.step(grip_at(55, 15)) }
  expect hand.at == Point { x: 46, y: 21 }
  hand.step(grip_at(55, 15))
  expect hand.pose is :stalking
}
