import ./mood { Mood }
import ./visit_helpers { every_move, pick_move }
import ./wait_helpers { play_until, wait, wait_until, whole_day }

// A new day with this line. Only this file can build one for a test.
pub fn day_with(take line: Line) -> Day {
  visit = welcome(line, Cones.new())
  Day { line, visit }
}

// A day that has closed with this much in tips, which fill each purse in turn.
pub fn closed_day_with(tips: Int) -> Day {
  day = play_day(1, _ => [:offer])
  var left = tips
  receipts = day.receipts.map(receipt => {
    tip = min(left, receipt.customer.purse)
    left -= tip
    Receipt { ..receipt, tip }
  })

  Day { ..day, receipts }
}

// Plays a whole day, asking `player` for its moves before each tick.
fn play_day(seed: Int, player: fn(Visit) -> List<Move>) -> Day {
  var day = Day.new(seed)
  play_until(
    edit day,
    now => now.phase is :closed(_),
    (edit now) => {
      now.begin_teasing()
      for move in player(now.visit) { now.play(move) }
    },
    whole_day,
  )

  day
}

test "a customer's patience lasts until the player begins" {
  var day = Day.new(1)
  day.play(:flip)
  wait(edit day, 2000)
  expect day.phase is :greeting(_) and day.visit == Day.new(1).visit
}

test "serving everyone at once earns little more than a tenth of their purses" {
  day = play_day(1, _ => [:offer])
  expect day.receipts.map(receipt => receipt.tip) == [4, 7, 3, 12, 9, 12] and day.tips() == 47
  expect day.visit.cones.served == 12 and day.visit.cones.in_stack == 8
}

test "doing nothing gets every scoop snatched" {
  day = play_day(1, _ => [])
  expect day.receipts.count(receipt => receipt.ending is :snatched) == 6 and day.tips() == 20
}

test "the stall closes early when the stack runs out" {
  day = play_day(1, _ => [:fetch_cone, :twist])
  expect day.receipts.size < 6 and day.visit.cones.on_ground.size == 20
  expect day.receipts.last()?.ending == :out_of_cones
}

test "a spare cone isn't nested if a later customer needs it" {
  var cones = Cones.new(), rng = random.new(1)
  while cones.in_stack > 2 {
    cones.nest()
    cones.serve()
  }

  var line =
    Line.new(if each(false, true) { Customer.all.reversed() } else { Customer.all }, edit rng)
  show = Show { tricks: [], ticks: 0, ending: :served, delight: 10 }
  for _ in 0..4 { line.advance(show) }
  expect welcome(line, cones).cones.on_paddle == 1
  line.advance(show)
  expect welcome(line, cones).cones.on_paddle == 2
}

// Dodges in seven different ways, and serves the scoop after `limit` tricks.
fn showman(visit: Visit, limit: Int) -> List<Move> {
  routine: List<List<Move>> = [
    [:swing(:down)],
    [:swing(:forward)],
    [:flip],
    [:swing(:up), :swing(:up)],
    [:swing(:back), :swing(:back)],
    [:swing(:back), :swing(:back)],
    [:swing(:up)],
  ]
  done = visit.mood.tricks.size
  pose = visit.reach.hand.pose
  if done >= limit or (done >= 6 and pose is :closed(_)) { return [:offer] }
  if pose is :lunging(5) { routine[min(done, 6)] } else { [] }
}

test "a good show beats serving at once, and beats dragging it out" (seed: u8) {
  good = play_day(seed, visit => showman(visit, 6))
  at_once = play_day(seed, visit => showman(visit, 0))
  expect good.receipts[0].tip > 5 * at_once.receipts[0].tip
  expect good.tips() > 5 * play_day(seed, visit => showman(visit, 14)).tips()

  // The others have watched the routine, so it's worth less to them, and the day stays under ₺200.
  expect 2 * at_once.tips() < good.tips() < 200
}

test "a receipt counts different tricks, and the day's tips are the sum of the receipts" {
  day = play_day(1, visit => match visit.customer {
    :granny if visit.mood.tricks.size < 2 => if visit.reach.hand.pose is :lunging(5) {
      [:flip]
    } else {
      []
    }
    :tourist => [:swing(:back)]
    :child => []
    else => [:offer]
  })

  expect day.receipts.map(receipt => (receipt.ending, receipt.different_tricks, receipt.tip)) == [
    (:served, 1, 6),
    (:stormed_off, 0, 0),
    (:snatched, 0, 1),
    (:served, 0, 10),
    (:served, 0, 9),
    (:served, 0, 12),
  ]
  expect day.tips() == 38
}

test "any trick can be a favorite" {
  favorites = List.filled_by(200, seed => Day.new(seed).visit.mood.favorite)
  expect Trick.all.all(trick => favorites.has(trick))
}

test "a customer who's dodged, or kept out of reach, has gone in two minutes" {
  var day = Day.new(1)
  day.begin_teasing()
  move = each(Move.flip, Move.swing(:back), Move.twist, Move.fetch_napkin)
  expect customer_leaves(day, List.filled_by(3000, tick => if tick % 40 == 0 {
    [move]
  } else {
    List<Move>()
  }))
}

test "each customer comes with the favorite that was drawn as the day began" (seed: u8) {
  drawn = Day.new(seed).line.guests
  _ = play_day(seed, visit => {
    expect visit.mood.favorite == drawn[Int(visit.customer)].favorite
    [:offer]
  })
}

test "any of the 720 orders can come up" {
  var orders = Set<List<Int>>()
  for seed in 0..10_000 {
    orders.add(Day.new(seed, is_shuffled: true).line.guests.map(guest => Int(guest.customer)))
  }

  expect orders.size == 720 and orders.all(order => order.sorted() == [0, 1, 2, 3, 4, 5])
}

// Someone in a plain model of the line, with what they've gained and lost so far.
data Waiter {
  customer: Customer,
  favorite: Trick,
  seen: List<Trick> = [],
  delight: Int = 10,
  ticks: Int = 0,
  was_sent_back: Bool = false,
}

fn expect_to_start_as(mood: Mood, waiter: Waiter) {
  expect mood.delight == waiter.delight and mood.tricks.is_empty()
  expect mood.patience == waiter.customer.patience - min(waiter.ticks / 10, 75)
  for trick in Trick.all {
    full = trick.worth * if trick == waiter.favorite { 2 } else { 1 }
    expect mood.worth(trick) == if waiter.seen.has(trick) { full / 2 } else { full }
  }
}

test "with any swaps and any play, a day follows a plain model of the line" (seed: u32) {
  var rng = random.new(seed), day = Day.new(seed, is_shuffled: true), turns = List<Customer>()
  var queue = day.line.guests.map(it => Waiter { customer: it.customer, favorite: it.favorite })
  moves = every_move.filter(move => move is not :fetch_cone | :fetch_napkin)
  while day.phase is :greeting(_) {
    due = queue[0].customer
    for _ in 0..rng.below(4) {
      day.swap()
      if queue.size > 1 and not queue[0].was_sent_back { queue.swap(0, 1) }
      wait(edit day, rng.below(30))
    }

    current = queue.remove(0)
    expect day.visit.customer == current.customer
    expect_to_start_as(day.visit.mood, current)
    turns.push(current.customer)
    day.begin_teasing()
    var ticks = 0
    while day.phase is :teasing {
      if rng.below(30) == 0 { day.play(pick_move(edit rng, moves)) }
      day.swap()
      day.tick()
      ticks += 1
    }

    if not queue.is_empty() {
      edit watcher = queue[0]
      watcher.was_sent_back = watcher.customer == due
      watcher.seen.extend(day.visit.mood.tricks)
      watcher.ticks += ticks
      if day.visit.ending == :served { watcher.delight += day.visit.mood.delight / 5 }
    }

    wait_until(edit day, now => now.phase is not :farewell(_))
  }

  expect day.receipts.map(receipt => receipt.customer) == turns
  expect queue.is_empty() or day.visit.cones.in_stack == 0
}
