import ./tricks { Trick }
import ./game_helpers {
  after_tickling_granny, begin, draw_back, first_day, perform, see_off, serve, serve_with,
}
import ./wait_helpers { play_until, wait, wait_until, whole_day }

// A game that has just opened the stall for this day. Only this file can build one for a test.
pub fn game_with(take day: Day) -> App { App { ..App.new(1), day, screen: :playing } }

test "a new day keeps the best score" {
  var app = App.new(1)
  play_until(edit app, now => now.best is not none, (edit now) => now.obey(:proceed), whole_day)
  expect app.best == 47 and app.day.tips() == 0 and app.day.line.turn == 0
}

// Plays a day to its end and begins the next. Scoops that aren't served get snatched.
fn App.play_day(edit self, is_serving: Bool) {
  play_until(
    edit self,
    now => now.day.is_over(),
    (edit now) => {
      if is_serving or now.day.phase is :greeting(_) { now.obey(:proceed) }
    },
    whole_day,
  )

  @obey(:proceed)
}

test "a better day replaces the best, and a worse one doesn't" {
  var app = App.new(1)
  app.play_day(is_serving: false)
  expect app.best == 20

  // Madame is first on the second day, and tips ₺8 in place of ₺9. Granny's ₺4 stays the same.
  app.play_day(is_serving: true)
  expect app.best == 46
  app.play_day(is_serving: false)
  expect app.best == 46
}

test "the days differ from each other" {
  var app = App.new(1), favorites = Set<Int>()
  for _ in 0..4 {
    app.play_day(is_serving: true)
    favorites.add(Int(app.day.visit.mood.favorite))
  }

  expect favorites.size > 1
}

fn App.delight(self) -> Int { @day.visit.mood.delight }

fn App.patience(self) -> Int { @day.visit.mood.patience }

test "watching someone being served warms up the next in line, and nobody else" {
  var app = first_day()
  for (delight, tip) in [(10, 4), (12, 7), (12, 3), (12, 12), (12, 9), (12, 12)] {
    expect app.delight() == delight
    expect serve(edit app) == tip
  }

  expect app.day.tips() == 47
}

test "a watched trick is worth half, and is only a repeat once it's been done to them" {
  var app = after_tickling_granny()
  expect app.delight() == 14 and app.patience() == 525
  expect perform(edit app, :nose_tickler) == 19
  expect perform(edit app, :nose_tickler) == 14
  expect perform(edit app, :sky_high) == 22
  expect serve(edit app) == 13 and app.day.receipts[1].different_tricks == 2

  expect app.delight() == 14
  (trick, worth) = each((Trick.nose_tickler, 5), (Trick.sky_high, 4), (Trick.limbo, 8))
  expect perform(edit app, trick) == 14 + worth
}

test "a customer doesn't learn what the one before them watched" {
  var app = after_tickling_granny()
  expect serve(edit app) == 8 and app.delight() == 12
  expect perform(edit app, :nose_tickler) == 22
  expect serve(edit app) == 6
}

test "a favorite doubles a watched trick, however often they saw it" {
  var app = first_day(todds_favorite: :nose_tickler)
  expect perform(edit app, :nose_tickler) == 20
  expect perform(edit app, :nose_tickler) == 15
  expect serve(edit app) == 6 and app.delight() == 13
  expect perform(edit app, :nose_tickler) == 23
  expect serve(edit app) == 13
}

test "a miss that scored nothing teaches nothing" {
  var app = first_day(todds_favorite: :nose_tickler)
  begin(edit app)
  wait_until(edit app, now => now.day.visit.reach.hand.pose is :lunging(10))
  app.obey(:proceed)
  wait_until(edit app, now => now.day.visit.reach.hand.pose is :closed(_))
  expect app.day.phase is :teasing
  expect see_off(edit app) == 4 and app.delight() == 12
  expect perform(edit app, :nose_tickler) == 32
}

test "watching a snatch teaches its tricks, but warms nobody up" {
  var app = first_day()
  expect perform(edit app, :nose_tickler) == 20
  expect see_off(edit app) == 4 and app.day.receipts[0].ending is :snatched
  expect app.delight() == 10
  expect perform(edit app, :nose_tickler) == 15
}

test "waiting in line costs 75 ticks of patience at most" {
  var app = first_day()
  draw_back(edit app)
  wait(edit app, 825)
  expect app.day.phase is :farewell(0) and app.day.receipts[0].ending is :stormed_off
  expect see_off(edit app) == 0 and app.delight() == 10 and app.patience() == 475
}

test "whoever is sent back watches that turn too, and then insists on their own" {
  var app = after_tickling_granny()
  app.obey(:swap)
  expect app.day.visit.customer == :child and app.delight() == 10 and app.patience() == 375
  expect app.day.visit.mood.watched.is_empty()
  app.obey(:swap)
  expect app.day.visit.customer == :tourist and app.delight() == 14 and app.patience() == 525
  app.obey(:swap)
  expect perform(edit app, :sky_high) == 18
  expect serve_with(edit app, patience: 375 - 205) == 5

  app.obey(:swap)
  expect app.day.visit.customer == :tourist and app.delight() == 17 and app.patience() == 504
  expect perform(edit app, :nose_tickler) == 22
  expect perform(edit app, :sky_high) == 26
  expect perform(edit app, :limbo) == 34
  expect serve(edit app) == 20

  expect app.day.visit.customer == :banker and app.delight() == 16
  app.obey(:swap)
  expect app.day.visit.customer == :critic
  expect app.day.receipts.map(receipt => receipt.customer) == [:granny, :child, :tourist]
}

test "Tab only works before a turn, never for the last customer, and Tab undoes it" {
  var app = App.new(1)
  while not app.day.is_over() {
    var pressed = copy app, paused = copy app
    pressed.obey(:swap)
    works = app.screen is :playing and app.day.phase is :greeting(_) and app.day.receipts.size < 5
    expect (pressed.day != app.day) == works
    pressed.obey(:swap)
    expect pressed.day == app.day

    paused.obey(:pause)
    paused.obey(:swap)
    expect paused.day == app.day
    if app.screen is :title or app.day.phase is :greeting(5) | :teasing { app.obey(:proceed) }
    app.tick()
  }
}
