test "a new day keeps the best score" {
  var app = App.new(1)
  while app.best is none {
    app.obey(:proceed)
    app.tick()
  }

  expect app.best == 41 and app.day.tips() == 0 and app.day.visit.customer == :granny
}

// Plays a day to its end and begins the next. Scoops that aren't served get snatched.
fn App.play_day(edit self, is_serving: Bool) {
  while not @day.is_over() {
    if is_serving or @day.phase is :greeting(_) { @obey(:proceed) }
    @tick()
  }

  @obey(:proceed)
}

test "a better day replaces the best, and a worse one doesn't" {
  var app = App.new(1)
  app.play_day(is_serving: false)
  expect app.best == 20
  app.play_day(is_serving: true)
  expect app.best == 41
  app.play_day(is_serving: false)
  expect app.best == 41
}

test "the days differ from each other" {
  var app = App.new(1), favorites = Set<Int>()
  for _ in 0..4 {
    app.play_day(is_serving: true)
    favorites.add(Int(app.day.visit.mood.favorite))
  }

  expect favorites.size > 1
}
