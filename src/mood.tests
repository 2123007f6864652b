fn after_tricks(tricks: [Trick]) -> Mood {
  var mood = Mood.new(100, :ding_dong)
  for trick in tricks { mood.enjoy(trick) }
  mood
}

fn Mood.wait_for(edit self, ticks: Int) {
  for _ in 0..ticks { @wait() }
}

test "a fresh trick adds its worth, and the favorite adds double" {
  expect after_tricks([]).delight == 10
  expect after_tricks([:limbo]).delight == 18
  expect after_tricks([:ding_dong]).delight == 38
  expect after_tricks(Trick.all).delight == 100
}

test "every trick has its worth" {
  worths = Trick.all.map(trick => trick.worth)
  expect worths == [8, 8, 8, 10, 10, 14, 14, 12, 12, 16, 16, 16]
}

test "each repeat costs more than the last, even of the favorite" {
  expect after_tricks([:ding_dong, :ding_dong]).delight == 33
  expect after_tricks([:ding_dong, :ding_dong, :limbo, :ding_dong]).delight == 31
}

test "the tip holds until patience runs out, and then drains" {
  var mood = after_tricks([:ding_dong, :empty_cone])
  mood.wait_for(100)
  expect mood.tip(60, false) == 30 and mood.tip(60, true) == 15 and not mood.is_annoyed()
  mood.wait_for(75)
  expect mood.tip(60, false) == 15 and mood.is_annoyed() and not mood.has_had_enough()
  mood.wait_for(75)
  expect mood.tip(60, false) == 0 and mood.has_had_enough()
}

test "a customer with no delight still gives the seller a last chance" {
  var mood = after_tricks([:limbo, :limbo, :limbo, :limbo])
  mood.wait_for(174)
  expect mood.delight == 0 and not mood.has_had_enough()
  mood.wait()
  expect mood.has_had_enough()
}

test "every watched trick is worth half, and a favorite doubles that" {
  mood = Mood.new(100, :ding_dong, watched: Trick.all)
  expect Trick.all.map(trick => mood.worth(trick)) == [4, 4, 4, 5, 5, 14, 7, 6, 6, 8, 8, 8]
}

test "a close shave adds six, which aren't doubled or halved" {
  var mood = Mood.new(100, :sky_high, watched: each([], [Trick.sky_high, :limbo]))
  trick = each(Trick.sky_high, Trick.limbo)
  mood.enjoy(trick, is_close_shave: true)
  expect mood.delight == 10 + mood.worth(trick) + 6 and mood.tricks == [trick]
}

// The delight that a close Limbo leaves, if it has been done this many times already.
fn after_close_limbo(delight: Delight, done: Size) -> Int {
  tricks = List.filled(done, Trick.limbo)
  var mood = Mood { ..Mood.new(100, :ding_dong), delight, tricks }
  mood.enjoy(:limbo, is_close_shave: true)
  mood.delight
}

test "a close shave stops at full delight" {
  expect [85, 86, 90, 100].map(delight => after_close_limbo(delight, done: 0))
    == [99, 100, 100, 100]
}

test "a close shave takes six off the cost of a repeat, even one that would have left nothing" {
  expect after_close_limbo(50, done: 2) == 46 and after_close_limbo(50, done: 3) == 41
  expect after_close_limbo(7, done: 2) == 6 and after_close_limbo(8, done: 9) == 6
}

test "however close the shave, a repeat wears delight down" {
  expect after_close_limbo(50, done: 1) == 49 and after_close_limbo(100, done: 1) == 99
  expect [0, 1, 3, 6].map(delight => after_close_limbo(delight, done: 2)) == [0, 0, 2, 5]
}
