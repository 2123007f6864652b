import random
import ./visit_helpers { dodge, every_move, finish, pick_move, twist_free, visit_with }
import ./wait_helpers { steps_until, wait, wait_until }

// ## Helpers

// How long the hand takes to catch the cones, if no key is pressed.
fn ticks_to_catch(start: Visit) -> Int {
  var visit = copy start
  steps_until(edit visit, now => now.is_held(), (edit now) => now.tick())
}

// Keeps Granny waiting, and then tempts her so that her hand closes when she has this much
// patience.
fn reaching_at(patience: Int) -> Visit {
  var visit = visit_with(:granny, 2)
  for _ in 0..2 { visit.play(:swing(:back)) }
  wait(edit visit, 100)
  var trial = copy visit
  trial.play(:swing(:forward))
  wait(edit visit, visit.mood.patience - patience - ticks_to_catch(trial))
  visit.play(:swing(:forward))
  visit
}

// Makes the move as soon as Granny's next lunge begins, which is when the screen says NOW!.
fn at_now(edit visit: Visit, move: Move) {
  wait_until(edit visit, now => now.reach.hand.pose is :lunging(10))
  visit.play(move)
}

fn let_miss(edit visit: Visit) {
  wait_until(edit visit, now => now.reach.hand.pose is :snapping)
  expect not visit.is_held() and visit.ending is none
}

fn expect_served(edit visit: Visit, delight: Int, tip: Int, tricks: [Trick]) {
  finish(edit visit)
  expect visit.ending == :served and visit.mood.tricks == tricks
  expect visit.mood.delight == delight and visit.tip() == tip
}

// Twists and forward swings come twice as often, since it takes both to get a Take-back.
const fumbled_moves: List<Move> = every_move + [:swing(:forward), :twist]

// One tick of a player who presses a key at random about once in `pace` ticks, and often gets out
// of a catch.
fn fumble(edit visit: Visit, edit rng: random.Rng, pace: Int) {
  if rng.below(pace) == 0 { visit.play(pick_move(edit rng, fumbled_moves)) }
  if visit.is_held() and rng.below(3) == 0 { visit.play(:twist) }
  visit.tick()
}

// ## Plain models, which repeat the rules on purpose

// The dodges that a move can amount to, if it's the only one that's made.
fn dodges_by(move: Move) -> List<Trick> {
  match move {
    :swing(:up) => [:sky_high]
    :swing(:down) => [:limbo]
    :swing(:back) => [:reel_in, :ding_dong]
    :swing(:forward) => [:nose_tickler]
    :flip => [:somersault]
    :twist | :offer => []
    :fetch_cone | :fetch_napkin => [:sky_high, :limbo, :reel_in, :nose_tickler, :ding_dong]
  }
}

// The delight that a trick leaves, in the words of NOTES.md.
fn modeled_delight(mood: Mood, trick: Trick, is_close: Bool) -> Int {
  repeats = mood.tricks.count(done => done == trick)
  var delight = mood.delight + if repeats == 0 { mood.worth(trick) } else { -5 * repeats }
  if delight < 0 { delight = 0 }
  if is_close { delight += 6 }
  while delight > 100 or (repeats > 0 and delight >= mood.delight and delight > 0) { delight -= 1 }
  delight
}

// ## Reaching

test "a customer reaches for every station but those nearest the stall, either way up" {
  (column, row) = (each(0..4), each(0..3))
  var visit = visit_with(:child, 1)
  for move in [Move.swing(:back), :swing(:back), :swing(:up)] { visit.play(move) }
  for _ in 0..column { visit.play(:swing(:forward)) }
  for _ in 0..row { visit.play(:swing(:down)) }
  if each(false, true) { visit.play(:flip) }
  finish(edit visit)
  expect visit.ending == if column == 0 { :stormed_off } else { :snatched }
}

test "a bare scoop draws no hand, and takes no napkin" {
  var visit = visit_with(each(Customer.all), 1)
  twist_free(edit visit)
  visit.play(:fetch_napkin)
  expect visit.napkin is :absent
  wait(edit visit, 40)
  for _ in 0..100 {
    visit.tick()
    expect visit.reach.hand.pose is :resting and visit.reach.hand.target is none
  }
}

test "nothing that the player does moves the hand within the reaction delay" (seed: u32) {
  var rng = random.new(seed), visit = visit_with(each(Customer.all), 2)
  for _ in 0..rng.below(200) { fumble(edit visit, edit rng, 30) }

  var other = copy visit
  for _ in 0..visit.customer.delay {
    fumble(edit other, edit rng, 1)
    visit.tick()
    if visit.ending is none and other.ending is none { expect other.reach.hand == visit.reach.hand }
  }
}

// ## Dodges

test "every dodge works on every customer" {
  var visit = visit_with(each(Customer.all), 1)
  dodge(edit visit, [:swing(:down)])
  dodge(edit visit, [:swing(:forward)])
  dodge(edit visit, [:flip])
  dodge(edit visit, [:swing(:up), :swing(:up)])
  dodge(edit visit, [:swing(:back), :swing(:back)])
  dodge(edit visit, [:swing(:back)])
  visit.play(:offer)
  dodge(edit visit, [:swing(:up)])
  expect visit.mood.tricks
    == [:limbo, :nose_tickler, :somersault, :sky_high, :reel_in, :ding_dong, :false_promise]
}

test "a dodge fools a customer only if it's within their reaction delay of the catch" {
  start = visit_with(each(Customer.all), 1)
  catch_tick = ticks_to_catch(start)
  for lead in 0..=start.customer.delay {
    var visit = copy start
    wait(edit visit, catch_tick - lead)
    visit.play(:swing(:up))
    wait(edit visit, lead)
    expect visit.mood.tricks == if lead == 0 { [] } else { [:sky_high] }
  }

  // Any sooner, and they see it through to its end.
  for lead in start.customer.delay + 2..start.customer.delay + 20 {
    var visit = copy start
    wait(edit visit, catch_tick - lead)
    visit.play(:swing(:up))
    finish(edit visit)
    expect visit.ending == :snatched and visit.mood.tricks.is_empty()
  }
}

test "a flip that the customer has only begun to see is still a Somersault" {
  var visit = visit_with(:keeper, 1)
  wait_until(edit visit, now => now.reach.hand.pose is :lunging(10))
  visit.play(:flip)
  wait(edit visit, 10)
  expect visit.mood.tricks == [:somersault]
}

test "wherever and whenever a move is made, a miss is only named for what that move does" {
  var start = visit_with(each(Customer.granny, Customer.keeper), 2)
  for move in [Move.swing(:back), :swing(:up)] { start.play(move) }
  for _ in 0..each(0..3) { start.play(:swing(:forward)) }
  for _ in 0..each(0..3) { start.play(:swing(:down)) }
  if each(false, true) { start.play(:flip) }

  // The sweep begins early enough for the customer to see a whole swing or flip.
  earliest = start.customer.delay + 6
  wait(edit start, ticks_to_catch(start) - earliest)
  for lead in reverse 1..=earliest {
    for move in every_move.filter(move => move is not :twist) {
      var visit = copy start
      visit.play(move)
      wait(edit visit, lead)
      expect visit.mood.tricks.all(trick => dodges_by(move).has(trick))
    }

    start.tick()
  }
}

// ## Close shaves

test "from rest, a dodge on the last two ticks is a close shave, for every customer" {
  var visit = visit_with(each(Customer.all), 2)
  move = each(Move.swing(:up), :swing(:down), :swing(:back), :swing(:forward), :flip, :fetch_cone)
  lead = each(1..=8)
  dodge(edit visit, [move], lead)
  [trick] = visit.mood.tricks else panic("it should score just one trick")
  expect visit.reaction?.is_close_shave == (lead <= 2)
  expect visit.mood.delight == 10 + trick.worth + if lead <= 2 { 6 } else { 0 }
}

test "a close shave pays once, and the next dodge is judged by itself" {
  var visit = visit_with(:granny, 2)
  dodge(edit visit, [:swing(:forward)], lead: 1)
  dodge(edit visit, [:swing(:up)])
  expect visit.reaction?.is_close_shave == false
  visit.play(:offer)
  expect_served(edit visit, delight: 34, tip: 13, tricks: [:nose_tickler, :sky_high])
}

test "an early dodge is a close shave if the cone comes back through the spot in time" {
  var visit = visit_with(:granny, 2)
  at_now(edit visit, :swing(:up))
  wait(edit visit, 6)
  for _ in 0..2 { visit.play(:swing(:down)) }
  let_miss(edit visit)
  expect visit.mood.tricks == [:limbo] and visit.mood.delight == 24
}

test "an offer that's withdrawn at the last tick is a close False promise" {
  var visit = visit_with(:granny, 2)
  visit.play(:offer)
  dodge(edit visit, [:swing(:up)], lead: 1)
  expect visit.mood.tricks == [:false_promise] and visit.mood.delight == 30
}

test "close shaves with one trick still bore a customer into storming off" {
  var visit = visit_with(:granny, 2), delights = List<Int>()
  while visit.ending is none {
    if visit.reach.hand.pose is :lunging(1) { visit.play(:flip) }
    visit.tick()
    if visit.reach.hand.pose is :snapping { delights.push(visit.mood.delight) }
  }

  expect delights[..8] == [26, 25, 21, 12, 6, 5, 4, 3] and visit.ending == :stormed_off
}

test "whatever is pressed, close shaves and delight follow a plain model" (seed: u32) {
  var rng = random.new(seed), visit = visit_with(each(Customer.all), 2)
  var past = [visit.paddle.grip(), visit.paddle.grip()]
  while visit.ending is none {
    var mood = copy visit.mood
    mood.wait()
    fumble(edit visit, edit rng, if visit.reach.hand.pose is :lunging(_) { 4 } else { 60 })
    if visit.mood.tricks.size > mood.tricks.size {
      last = visit.reaction else panic("a trick has a reaction")
      is_miss =
        last.trick is not :empty_cone | :just_a_napkin | :scoop_thief | :dunce_cap | :take_back
      is_close = is_miss and visit.reach.hand.at.distance_to(past[0]) <= 2
      expect last.is_close_shave == is_close and last.change == visit.mood.delight - mood.delight
      expect visit.mood.delight == modeled_delight(mood, last.trick, is_close)
    } else {
      expect visit.mood == mood
    }

    past = [past[1], visit.paddle.grip()]
  }
}

// ## Catches and twists

test "a paddle that's held can't be swung away, but can still be given up" {
  var visit = visit_with(:granny, 1)
  wait_until(edit visit, now => now.is_held())
  held_at = visit.paddle.grip()
  visit.play(each(Move.flip, Move.swing(:up)))
  wait(edit visit, 5)
  expect visit.is_held() and visit.paddle.grip() == held_at
  visit.play(:offer)
  visit.tick()
  expect visit.ending == :served
}

test "Enter in the same tick as a twist doesn't turn or move a paddle that's held" {
  var visit = visit_with(:granny, 2)
  for move in [Move.flip, :swing(:back), :swing(:down)] { visit.play(move) }
  wait_until(edit visit, now => now.is_held())
  for move in each([Move.offer, :twist], [Move.twist, :offer]) { visit.play(move) }
  visit.tick()
  expect visit.mood.tricks == [:dunce_cap]
  expect visit.paddle.is_drawn_back() and visit.paddle.station().y == 22
}

test "twists peel off the napkin and then each cone, for every customer" {
  var visit = visit_with(each(Customer.all), 1)
  for move in [Move.fetch_napkin, :fetch_cone, :fetch_cone, :fetch_cone] { visit.play(move) }
  twist_free(edit visit)
  expect visit.cones.in_hand is :napkin and visit.cones.on_paddle == 3
  twist_free(edit visit)
  expect visit.cones.in_hand is :cone(_)
  visit.play(:flip)
  visit.play(:swing(:forward))
  visit.play(:swing(:forward))
  visit.play(:swing(:up))
  twist_free(edit visit)
  visit.play(:flip)
  twist_free(edit visit)
  expect visit.mood.tricks == [:just_a_napkin, :empty_cone, :dunce_cap, :scoop_thief]
  expect visit.cones.on_paddle == 0 and visit.cones.on_ground.size == 2
}

test "a cone that's caught as it starts to turn is named for the way up that it is" {
  is_upside_down = each(false, true)
  var visit = visit_with(:granny, 2)
  if is_upside_down { visit.play(:flip) }
  wait_until(edit visit, now => now.reach.hand.pose is :lunging(1))
  for move in [Move.swing(:forward), :flip] { visit.play(move) }
  twist_free(edit visit)
  expect visit.mood.tricks == if is_upside_down { [:dunce_cap] } else { [:empty_cone] }

  // The hand holds it straight, and the paddle has finished turning the other way up.
  wait(edit visit, 10)
  visit.play(:swing(:forward))
  wait(edit visit, 5)
  expect visit.mood.tricks.last() == :take_back
}

test "a twist works from just before the catch until the customer has had time to react" {
  var visit = visit_with(each(Customer.all), 2)
  wait_until(edit visit, now => now.reach.hand.pose is :lunging(10))
  for late in -10..visit.customer.delay + 3 {
    var trial = copy visit
    wait(edit trial, 10 + late)
    trial.play(:twist)
    finish(edit trial)
    expect trial.mood.tricks == if -5 <= late < visit.customer.delay { [:empty_cone] } else { [] }
  }
}

test "a paddle that's caught in mid-swing is drawn back from where it was caught" {
  var visit = visit_with(:granny, 2)
  wait_until(edit visit, now => now.reach.hand.pose is :lunging(8))
  visit.play(:swing(:back))
  wait(edit visit, 5)
  for _ in 0..2 { visit.play(:swing(:forward)) }
  twist_free(edit visit)
  wait(edit visit, 20)
  expect visit.mood.tricks == [:empty_cone] and visit.paddle.tip.x == 37
}

test "however the cones came to be caught, a twist scores one trick and draws the paddle back" {
  var start = visit_with(:child, 2), catches = 0
  if each(false, true) { start.play(:flip) }
  moves = every_move.filter(move => move is not :twist | :offer)
  first = each(moves)
  earliest = 24
  wait(edit start, ticks_to_catch(start) - earliest)

  // Any two moves, on any two ticks before the hand closes.
  for lead in reverse 1..=earliest {
    var begun = copy start
    begun.play(first)
    for second_lead in reverse 1..=lead {
      for second in moves {
        var visit = copy begun
        visit.play(second)
        wait(edit visit, second_lead)
        if not visit.is_held() { continue }

        catches += 1
        caught_at = visit.paddle.tip
        twist_free(edit visit)
        wait_until(edit visit, now => now.reach.hand.pose is not :closed(_))
        expect visit.mood.tricks.size == 1 and visit.paddle.tip.x < caught_at.x
        expect (visit.paddle.tip.y - caught_at.y).abs() <= 3
      }

      begun.tick()
    }

    start.tick()
  }

  expect catches > 0
}

test "Space does nothing while an earlier twist is still under way, even to an offer" {
  var visit = visit_with(:granny, 2)
  visit.play(:twist)
  wait(edit visit, each(0..5))
  if each(false, true) { visit.play(:offer) }
  before = copy visit
  visit.play(:twist)
  expect visit == before
}

test "a twist with no hand there drops a spare cone, but never the last" {
  var visit = visit_with(:granny, 2)
  for _ in 0..3 {
    visit.play(:twist)
    wait(edit visit, 6)
  }

  expect visit.cones.on_paddle == 1 and visit.cones.on_ground.size == 1
  expect visit.mood.tricks.is_empty()
}

test "a twist with no hand there drops the napkin, and no cone from under it" {
  nested = each(1, 2, 3)
  var visit = visit_with(:granny, nested)
  visit.play(:fetch_napkin)
  wait_until(edit visit, now => now.napkin is :wrapped)
  visit.play(:twist)
  wait(edit visit, 4)
  expect visit.napkin is :wrapped
  visit.tick()
  expect visit.napkin is :absent and visit.cones.in_hand is :nothing
  expect visit.cones.on_paddle == nested and visit.cones.on_ground.is_empty()
}

test "a dropped cone falls to the ground during a visit" {
  var visit = visit_with(:granny, 2)
  visit.play(:twist)
  wait(edit visit, 20)
  expect visit.cones.on_ground.map(at => at.y) == [33]
}

// ## Take-backs

test "an empty cone can be taken back until it's dropped" {
  var visit = visit_with(each(Customer.all), 2)
  twist_free(edit visit)
  var too_slow = copy visit
  wait(edit visit, 20)
  wait(edit too_slow, 40)
  visit.play(:swing(:forward))
  too_slow.play(:swing(:forward))
  wait(edit visit, 5)
  wait(edit too_slow, 5)
  expect visit.mood.tricks == [:empty_cone, :take_back] and visit.cones.on_paddle == 2
  expect too_slow.mood.tricks == [:empty_cone] and too_slow.cones.on_ground.size == 1
}

test "an empty cone can be taken back on the very tick after the twist" {
  var visit = visit_with(:granny, 2)
  twist_free(edit visit)
  visit.play(:swing(:forward))
  visit.tick()
  expect visit.mood.tricks == [:empty_cone, :take_back]
}

test "a cone that's caught off center isn't taken back as the paddle draws away" {
  var visit = visit_with(:child, 2)
  wait(edit visit, 25)
  visit.play(:fetch_cone)
  wait_until(edit visit, now => now.is_held())
  expect visit.reach.hand.at.x < visit.paddle.grip().x
  twist_free(edit visit)
  wait(edit visit, 20)
  expect visit.mood.tricks == [:empty_cone]
}

// ## Offers

test "any other move that does something withdraws an offer, so that the scoop is snatched" {
  var visit = visit_with(:granny, 2)
  visit.play(:offer)
  visit.play(
    each(Move.swing(:up), :swing(:down), :swing(:back), :flip, :twist, :fetch_cone, :fetch_napkin)
  )
  finish(edit visit)
  expect visit.ending == :snatched
}

test "a fetch that can bring nothing leaves the offer standing" {
  var visit = visit_with(:granny, 3)
  visit.play(:fetch_napkin)
  wait_until(edit visit, now => now.napkin is :wrapped)
  visit.play(:offer)
  visit.play(each(Move.fetch_cone, Move.fetch_napkin))
  finish(edit visit)
  expect visit.ending == :served
}

test "a bare scoop can't be served until it has a cone" {
  var visit = visit_with(:granny, 1)
  twist_free(edit visit)
  wait(edit visit, 40)
  visit.play(:offer)
  wait(edit visit, 100)
  expect visit.ending is none
  visit.play(:fetch_cone)
  visit.play(:offer)
  finish(edit visit)
  expect visit.ending == :served
}

test "a miss during an offer isn't paid for" {
  var visit = visit_with(:granny, 2)
  at_now(edit visit, :offer)
  let_miss(edit visit)
  expect visit.reaction is none
  visit.tick()
  wait_until(edit visit, now => now.reach.hand.pose is :snapping)
  expect visit.has_scoop()
  expect_served(edit visit, delight: 10, tip: 4, tricks: [])
}

test "a miss during an offer isn't fined as a repeat" {
  var visit = visit_with(:granny, 2)
  at_now(edit visit, :swing(:forward))
  let_miss(edit visit)
  expect visit.mood.delight == 20
  visit.play(:swing(:back))
  at_now(edit visit, :offer)
  let_miss(edit visit)
  expect_served(edit visit, delight: 20, tip: 8, tricks: [:nose_tickler])
}

test "a miss during an offer leaves its trick fresh" {
  var visit = visit_with(:granny, 2)
  at_now(edit visit, :offer)
  let_miss(edit visit)
  visit.play(:swing(:back))
  at_now(edit visit, :swing(:forward))
  let_miss(edit visit)
  visit.play(:offer)
  expect_served(edit visit, delight: 20, tip: 8, tricks: [:nose_tickler])
}

test "a dodge scores nothing if an offer is made before the hand closes" {
  var visit = visit_with(:granny, 2)
  at_now(edit visit, :swing(:up))
  wait(edit visit, each(0..10))
  visit.play(:offer)
  let_miss(edit visit)
  expect_served(edit visit, delight: 10, tip: 4, tricks: [])
}

test "an offer picks up the empty cone, but isn't a Take-back" {
  var visit = visit_with(:granny, 2)
  visit.play(:swing(:forward))
  twist_free(edit visit)
  expect visit.mood.delight == 22
  visit.play(:swing(:forward))
  wait_until(edit visit, now => now.cones.in_hand is :nothing)
  expect visit.mood.delight == 38
  twist_free(edit visit)
  wait_until(edit visit, now => now.paddle.tip == now.paddle.station())
  expect visit.mood.delight == 33 and visit.cones.in_hand is :cone(_)
  visit.play(:offer)
  expect_served(edit visit, delight: 33, tip: 13, tricks: [:empty_cone, :take_back, :empty_cone])
  expect visit.cones.served == 2
}

test "an offer that they've seen is a False promise if it's withdrawn before the miss" {
  var visit = visit_with(:granny, 2)
  visit.play(:offer)
  at_now(edit visit, :swing(:up))
  let_miss(edit visit)
  visit.play(:offer)
  expect_served(edit visit, delight: 24, tip: 9, tricks: [:false_promise])
}

test "an offer that's withdrawn before they see it scores as a plain dodge" {
  var visit = visit_with(:granny, 2)
  at_now(edit visit, :offer)
  visit.tick()
  visit.play(:swing(:up))
  let_miss(edit visit)
  visit.play(:offer)
  expect_served(edit visit, delight: 20, tip: 8, tricks: [:nose_tickler])
}

test "an offer that's seen while the cone is still turning isn't a False promise" {
  var visit = visit_with(:keeper, 1)
  for move in [Move.swing(:forward), :flip] { visit.play(move) }
  wait_until(edit visit, now => now.reach.hand.pose is :lunging(10))
  visit.play(:offer)
  wait(edit visit, 9)
  var withdrawn = copy visit
  withdrawn.play(:swing(:up))
  withdrawn.tick()
  expect withdrawn.mood.tricks == [:somersault]
  finish(edit visit)
  expect visit.mood.tricks.is_empty() and visit.ending == :served
}

// ## Endings and tips

test "a scoop that's offered earns the full tip, and one that's snatched earns half" {
  var visit = visit_with(:banker, 1)
  dodge(edit visit, [:flip])
  var robbed = copy visit
  visit.play(:offer)
  finish(edit visit)
  finish(edit robbed)
  expect visit.ending == :served and visit.tip() == 20 and visit.cones.served == 1
  expect robbed.ending == :snatched and robbed.tip() == 10 and robbed.cones.served == 1
}

test "a customer who's kept out of reach storms off with nothing" {
  var visit = visit_with(:child, 2)
  visit.play(:swing(:back))
  visit.play(:swing(:back))
  finish(edit visit)
  expect visit.ending == :stormed_off and visit.tip() == 0 and visit.cones.in_stack == 20
}

test "a trick keeps a customer from storming off, but a miss during an offer doesn't" {
  var visit = reaching_at(-75), tricked = copy visit
  dodge(edit visit, [:offer])
  expect visit.reach.hand.pose is :snapping and visit.ending == :stormed_off
  dodge(edit tricked, [:swing(:forward)])
  expect tricked.mood.tricks == [:nose_tickler] and tricked.ending is none
}

test "the visit ends when the day's last cone is dropped" {
  var cones = Cones.new()
  while cones.in_stack > 0 {
    cones.serve()
    cones.nest()
  }

  var visit = Visit.new(:granny, Mood.new(Customer.granny.patience, :limbo), 0, cones)
  twist_free(edit visit)
  expect visit.ending is none
  finish(edit visit)
  expect visit.ending == :out_of_cones and visit.tip() == 0
}

test "whatever is pressed, the customer leaves and nothing is left behind" (seed: u32) {
  var rng = random.new(seed), visit = visit_with(each(Customer.all), 2)
  pace = rng.between(1, 40)
  for _ in 0..visit.customer.patience + 1500 {
    fumble(edit visit, edit rng, pace)
    if visit.cones.in_hand is not :nothing or visit.is_held() {
      expect visit.reach.hand.pose is :snapping | :closed(_)
    }
  }

  expect visit.ending is not none and visit.cones.on_paddle == 0 and visit.cones.in_hand is :nothing
  expect visit.has_scoop() == (visit.cones.served > 0)
}
