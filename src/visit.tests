import ./stage { dodge, finish, visit_with, wait, wait_until }

test "every dodge works on every customer" {
  var visit = visit_with(each(Customer.all), 1)
  dodge(edit visit, [:swing(:down)])
  dodge(edit visit, [:swing(:forward)])
  dodge(edit visit, [:flip])
  dodge(edit visit, [:swing(:up), :swing(:up)])
  dodge(edit visit, [:swing(:back), :swing(:back)])
  dodge(edit visit, [:swing(:back)])
  visit.play(:offer)
  dodge(edit visit, [:swing(:up)])
  expect visit.mood.tricks
    == [:limbo, :nose_tickler, :somersault, :sky_high, :reel_in, :ding_dong, :false_promise]
}

test "a dodge fools a customer only if it's within their reaction delay of the catch" {
  start = visit_with(each(Customer.all), 1)
  var undisturbed = copy start, catch_tick = 0
  while not undisturbed.is_held() {
    undisturbed.tick()
    catch_tick += 1
  }

  for lead in 0..=start.customer.delay {
    var visit = copy start
    wait(edit visit, catch_tick - lead)
    visit.play(:swing(:up))
    wait(edit visit, lead)
    expect visit.mood.tricks == if lead == 0 { [] } else { [:sky_high] }
  }

  // Any sooner, and they see it through to its end.
  for lead in start.customer.delay + 2..start.customer.delay + 20 {
    var visit = copy start
    wait(edit visit, catch_tick - lead)
    visit.play(:swing(:up))
    finish(edit visit)
    expect visit.ending == :snatched and visit.mood.tricks.is_empty()
  }
}

test "a scoop that's offered earns the full tip, and one that's snatched earns half" {
  var visit = visit_with(:banker, 1)
  dodge(edit visit, [:flip])
  var robbed = copy visit
  visit.play(:offer)
  finish(edit visit)
  finish(edit robbed)
  expect visit.ending == :served and visit.tip() == 20 and visit.cones.served == 1
  expect robbed.ending == :snatched and robbed.tip() == 10 and robbed.cones.served == 1
}

test "a paddle that's held can't be swung away, but can still be given up" {
  var visit = visit_with(:granny, 1)
  wait_until(edit visit, now => now.is_held())
  held_at = visit.paddle.grip()
  visit.play(each(Move.flip, Move.swing(:up)))
  wait(edit visit, 5)
  expect visit.is_held() and visit.paddle.grip() == held_at
  visit.play(:offer)
  visit.tick()
  expect visit.ending == :served
}

test "a customer who's kept out of reach storms off with nothing" {
  var visit = visit_with(:child, 2)
  visit.play(:swing(:back))
  visit.play(:swing(:back))
  finish(edit visit)
  expect visit.ending == :stormed_off and visit.tip() == 0 and visit.cones.in_stack == 20
}
