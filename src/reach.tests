import ./geometry { Point }
import ./visit_helpers { grip_at }
import ./wait_helpers { steps_until }

test "the hand goes for where the cone was exactly one delay ago" (delay: Delay) {
  var reach = Reach.new(delay, 0)
  for tick in 0..60 {
    reach.step(grip_at(46, tick))
    expect reach.hand.target == if tick < delay { none } else { some(grip_at(46, tick - delay)) }
  }
}

test "a hand that has closed stays put for longer than the delay" (delay: Delay) {
  var reach = Reach.new(delay, 0)
  _ = steps_until(
    edit reach,
    now => now.hand.pose is :snapping,
    (edit now) => now.step(grip_at(46, 21)),
  )
  for _ in 0..=delay {
    reach.step(grip_at(46, 15))
    expect reach.hand.at == Point { x: 46, y: 21 } and reach.hand.pose is :closed(_)
  }
}
