import random
import ./customers { Customer }
import ./mood { Mood }
import ./paddle { Direction }
import ./game_helpers { first_day, perform, serve }
import ./visit_helpers { dodge, every_move, finish, pick_move, visit_with }
import ./visit { Move }
import ./wait_helpers { play_until, wait, wait_until, whole_turn }

test "a dodge on any tick that says NOW! fools any customer" {
  var visit = visit_with(each(Customer.all), 1), chances = 0
  wait_until(edit visit, now => cue(now) == :dodge)
  play_until(
    edit visit,
    now => cue(now) != :dodge,
    (edit now) => {
      var trial = copy now
      trial.play(:swing(:up))
      wait(edit trial, 10)
      expect trial.mood.tricks == [:sky_high]
      chances += 1
    },
  )

  expect chances >= 8 and cue(visit) == :twist
}

test "the banner names the trick and what it did, and then the tip" {
  var visit = visit_with(:banker, 1)
  expect banner(visit) is none
  dodge(edit visit, [:flip])
  expect banner(visit) == Banner { text: "Somersault! +10", is_good: true }
  dodge(edit visit, [:flip])
  expect banner(visit) == Banner { text: "Somersault again -5", is_good: false }
  wait(edit visit, 36)
  expect banner(visit) is none
  finish(edit visit)
  expect banner(visit) == Banner { text: "Snatched! Half tip ₺7", is_good: false }
}

test "a repeat that has no delight left to cost shows no points" {
  var visit = visit_with(:granny, 1)
  for _ in 0..5 { dodge(edit visit, [:flip]) }
  expect banner(visit)?.text == "Somersault again"
}

test "a trick is a repeat even with others in between, and the complaints don't run out" {
  var day = Day.new(1), remarks = List<Text>()
  day.begin_teasing()
  for move in [Move.swing(:up), :flip, :swing(:down), :flip, :flip, :flip, :flip] {
    wait_until(edit day, now => now.visit.reach.hand.pose is :lunging(5))
    day.play(move)
    wait(edit day, 5)
    remarks.push(remark(day) else "")
  }

  expect remarks[3..]
    == ["Seen that one.", "That again?", "Is that all you know?", "Is that all you know?"]
}

test "the banner gives the tip for a scoop that's served" {
  var visit = visit_with(:granny, 1)
  visit.play(:offer)
  finish(edit visit)
  expect banner(visit) == Banner { text: "Served! Tip ₺4", is_good: true }
}

test "the advice and the remarks follow a visit that's left too long" {
  var day = Day.new(1)
  expect advice(day).starts_with("Enter begins. ♥ Just a napkin")
  expect remark(day) == "Be gentle, dear."
  day.begin_teasing()
  day.play(:swing(:back))
  day.play(:swing(:back))
  expect advice(day).contains("out of their reach") and remark(day) is none
  wait_until(edit day, now => now.visit.mood.is_annoyed(), whole_turn)
  expect advice(day).contains("melting") and remark(day) == "Just GIVE it to me!"
  wait_until(edit day, now => now.phase is not :teasing)
  expect remark(day) == "Keep your ice cream!"
}

test "every recipe fits on the line" {
  expect "Enter begins. ♥ {how_to(each(Trick.all))}".char_count() <= 80
}

// The first customer's visit, once cones have been twisted onto the ground until the paddle has one
// and the stack has this many.
fn down_to(in_stack: Int) -> Day {
  var day = Day.new(1)
  day.begin_teasing()
  while day.visit.cones.in_stack > in_stack or day.visit.cones.on_paddle > 1 {
    day.play(if day.visit.cones.on_paddle > 1 { :twist } else { :fetch_cone })
    before = day.visit.cones.on_paddle
    wait_until(edit day, now => now.visit.cones.on_paddle != before)
  }

  day
}

test "the advice is to take back the day's last cone, even if that's a repeat" {
  var day = down_to(0)
  for _ in 0..2 {
    wait_until(edit day, now => now.visit.is_held())
    day.play(:twist)
    day.tick()
    expect advice(day).starts_with("Take-back")
    day.play(:swing(:forward))
    day.tick()
  }
}

test "the advice never names a key that can't help, as the cones run out" (seed: u32) {
  var day = down_to(each(0, 1)), rng = random.new(seed)
  idle_moves = every_move.filter(move => move is not :swing(:back | :forward) | :twist | :offer)
  while day.phase is :teasing {
    (text, visit) = (advice(day), day.visit)
    if text.contains("C fetches") { expect visit.cones.in_stack > 0 }
    if text.contains("Enter") or text.contains("Hold still") { expect visit.cones.on_paddle > 0 }
    if text.contains("Space") { expect visit.is_held() }

    // This player twists out of every catch, and often swings back for the cone.
    if visit.is_held() {
      day.play(:twist)
    } else if visit.cones.in_hand is :cone(_) and visit.paddle.is_recoiling and rng.below(15) == 0 {
      day.play(:swing(:forward))
    } else if rng.below(80) == 0 {
      day.play(pick_move(edit rng, idle_moves))
    }

    day.tick()
  }
}

test "a miss during an offer gets no banner or remark, and isn't on the receipt" {
  var day = Day.new(1)
  day.begin_teasing()
  wait_until(edit day, now => cue(now.visit) == :dodge)
  day.play(:offer)
  var has_missed = false
  play_until(
    edit day,
    now => now.phase is not :teasing,
    (edit now) => {
      expect banner(now.visit) is none and remark(now) is none
      if now.visit.reach.hand.pose is :closed(_) { has_missed = true }
    },
  )

  expect has_missed and day.receipts[0].different_tricks == 0 and day.tips() == 4
}

test "after the favorite, the advice suggests unwatched tricks before watched ones" {
  var game = first_day(todds_favorite: :nose_tickler)
  for trick in [Trick.sky_high, :nose_tickler] { _ = perform(edit game, trick) }
  _ = serve(edit game)
  game.obey(:proceed)
  expect advice(game.day).starts_with("♥ Nose tickler")
  _ = perform(edit game, :nose_tickler)
  expect advice(game.day).starts_with("Limbo")
  _ = perform(edit game, :limbo)
  expect advice(game.day).starts_with("Reel in")
}

// A visit with two cones, at the starting station, where any trick can be done.
fn visit_in(mood: Mood) -> Visit { Visit.new(:granny, mood, 0, visit_with(:granny, 2).cones) }

test "a watched trick is suggested once no other is fresh" {
  var mood = Mood.new(100, :ding_dong, watched: [:sky_high, :limbo]), suggested = List<Trick>()
  while suggestion(visit_in(mood)) is some(trick) {
    suggested.push(trick)
    mood.enjoy(trick)
  }

  expect suggested.size == 12 and suggested[10..] == [:sky_high, :limbo]
}

test "the advice is to serve once every fresh trick is ruled out, even the favorite" {
  (last, direction) = each(
    (Trick.sky_high, Direction.up),
    (Trick.limbo, Direction.down),
    (Trick.nose_tickler, Direction.forward),
  )
  var mood = Mood.new(100, each(last, Trick.ding_dong))
  for trick in Trick.all.filter(trick => trick != last) { mood.enjoy(trick) }
  var visit = visit_in(mood)
  expect what_next(visit).contains(last.title)
  visit.play(:swing(direction))
  expect what_next(visit) == "No fresh trick can be done from here. Enter serves the scoop."
  mood.enjoy(last)
  expect what_next(visit_in(mood)) == "They've seen it all. Enter serves the scoop."
}

test "a close shave isn't marked once the visit's ending takes over the banner" {
  var visit = visit_with(:child, 1)

  // This times the last dodge to come just before she storms off.
  dodge(edit visit, [:swing(:back), :swing(:back)])
  wait(edit visit, 60)
  visit.play(:swing(:forward))
  while visit.ending is none {
    if visit.reach.hand.pose is :lunging(1) { visit.play(:flip) }
    visit.tick()
    if visit.reach.hand.pose is :snapping { expect banner(visit)?.is_close_shave == true }
  }

  expect visit.reaction is some(last) and last.is_close_shave and last.age < 36
  expect banner(visit) == Banner { text: "Stormed off! No tip", is_good: false }
}

// Plays out the day at random, and calls `look` after each move and each tick of teasing. The
// player is busiest when a hand is about, and usually twists out of a catch.
fn fumble_through(take day: Day, seed: u32, look: fn(Day)) {
  var rng = random.new(seed)
  while day.phase is not :closed(_) {
    day.begin_teasing()
    pace = match day.visit.reach.hand.pose {
      :lunging(_) | :closed(_) => 6
      else => 60
    }

    if day.visit.is_held() and rng.below(2) == 0 {
      day.play(:twist)
    } else if rng.below(pace) == 0 {
      day.play(pick_move(edit rng, every_move))
    }

    if day.phase is :teasing { look(day) }
    day.tick()
    if day.phase is :teasing { look(day) }
  }
}

test "whatever is pressed, every lunge has its cues, and no offer says TWIST!" (seed: u32) {
  fumble_through(Day.new(seed), seed, day => {
    visit = day.visit
    expect cue(visit) == match visit.reach.hand.pose {
      :lunging(left) if left <= visit.customer.delay => some(Cue.dodge)
      :lunging(_) | :winding_up(_) => some(Cue.ready)
      _ if visit.is_held() and not visit.paddle.is_offered => some(Cue.twist)
      else => none
    }
  })
}

test "whatever is pressed, an offer's advice has both choices just while there are two" (
  seed: u32,
) {
  fumble_through(Day.new(seed), seed, day => {
    (text, visit) = (advice(day), day.visit)
    if visit.paddle.is_offered {
      can_choose = visit.cones.on_paddle > 0
        and not visit.is_held()
        and not visit.mood.tricks.has(:false_promise)
      expect text.contains("False promise") == can_choose
      if can_choose {
        expect text.contains("Hold still to serve") and text.contains("dodge")
      }
    }
  })
}

fn would_move(visit: Visit, direction: Direction) -> Bool {
  var paddle = copy visit.paddle
  paddle.swing(direction)
  paddle.station() != visit.paddle.station()
}

// The fresh tricks that the advice may name, in the order that NOTES.md gives.
fn modeled_suggestions(visit: Visit) -> List<Trick> {
  (mood, cones) = (visit.mood, visit.cones)
  var order = [mood.favorite] + Trick.all.filter(trick => not mood.watched.has(trick)) + Trick.all
  if cones.in_hand is :cone(_) { order.insert(0, :take_back) }
  order.filter(
    trick => not mood.tricks.has(trick) and match trick {
      :take_back => cones.on_paddle < 3
      :empty_cone => cones.on_paddle + cones.in_stack >= 2
      :sky_high => would_move(visit, :up)
      :limbo => would_move(visit, :down)
      :nose_tickler => would_move(visit, :forward)
      else => true
    }
  )
}

test "whatever is pressed, the advice only names the first trick that can be done" (seed: u32) {
  fumble_through(each(Day.new(seed), down_to(2)), seed, day => {
    (text, visit) = (advice(day), day.visit)
    is_last_cone = visit.cones.in_stack + visit.cones.on_paddle == 0
    for trick in Trick.all.filter(trick => text.contains(trick.title)) {
      expect trick == modeled_suggestions(visit).first()
        or (trick is :false_promise and visit.paddle.is_offered)
        or (trick is :take_back and is_last_cone)
    }
  })
}
