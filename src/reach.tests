import ./geometry { Point }
import ./wait_helpers { steps_until }

fn cone_at(y: Int) -> Sight {
  grip = Point { x: 46, y }
  Sight { tip: grip.moved(0, -5), grip, has_cone: true, is_offered: false }
}

test "the hand goes for where the cone was exactly one delay ago" (delay: Delay) {
  var reach = Reach.new(delay, 0)
  for tick in 0..60 {
    reach.step(cone_at(tick))
    expect reach.hand.target == if tick < delay { none } else { some(cone_at(tick - delay)) }
  }
}

test "a hand that has closed stays put for longer than the delay" (delay: Delay) {
  var reach = Reach.new(delay, 0)
  _ = steps_until(
    edit reach,
    now => now.hand.pose is :snapping,
    (edit now) => now.step(cone_at(21)),
  )
  for _ in 0..=delay {
    reach.step(cone_at(15))
    expect reach.hand.at == Point { x: 46, y: 21 } and reach.hand.pose is :closed(_)
  }
}
