import random
import extra/tui { Frame }
import ./cones { Cones, fits_in_picture }
import ./game_helpers { first_day }
import ./geometry { stage_height, stage_width }
import ./hud
import ./player_helpers { Player }
import ./visit_helpers { dodge, every_move, finish, pick_move, visit_with }
import ./visit { Move }
import ./wait_helpers { wait, wait_until }

test "the face follows the mood" {
  var visit = visit_with(:granny, 1)
  expect expression(visit) == :curious
  wait_until(edit visit, now => now.reach.hand.pose is :lunging(_))
  expect expression(visit) == :intent
  dodge(edit visit, [:flip])
  expect expression(visit) == :laughing
  dodge(edit visit, [:flip])
  expect expression(visit) == :bored
  visit.play(:swing(:back))
  visit.play(:swing(:back))
  finish(edit visit)
  expect expression(visit) == :furious
}

test "every customer and every face can be painted" {
  var picture = Picture.new(at => art.backdrop(at))
  look = art.look(each(Customer.all))
  corner = Point { x: 0, y: 0 }
  picture.stamp(corner, look.hair, ink_of)
  picture.stamp(corner, art.face(each(Face.all)), l => if l == 'F' { 0 } else { ink_of(l) })
  expect ink_of(look.shirt) != ink_of('S') and ink_of(look.trousers) != ink_of('S')
}

fn drawn(day: Day) -> Text {
  var frame = Frame.new((80, 18))
  paint(day).show(edit frame, 0)
  frame.text()
}

test "the picture follows the paddle" {
  var day = Day.new(1)
  day.begin_teasing()
  var flipped = copy day
  flipped.play(:flip)
  expect drawn(day) == drawn(flipped)
  day.tick()
  flipped.tick()
  expect drawn(day) != drawn(flipped)
}

// Painting a pixel changes nothing only if it already had that ink.
fn has_ink(picture: Picture, at: Point, ink: Ink) -> Bool {
  var dotted = copy picture
  dotted.dot(at, ink)
  dotted == picture
}

test "the ghost stays where the cone was until the customer has seen it move" {
  var day = Day.new(1)
  day.begin_teasing()
  wait(edit day, 21)
  was_at = day.visit.paddle.grip()
  day.play(:swing(:back))
  wait(edit day, 20)
  expect has_ink(paint(day), was_at, ghostly[1])
  wait(edit day, 3)
  expect not has_ink(paint(day), was_at, ghostly[1])
}

// The columns that the bell's lip is drawn in.
fn bell_columns(day: Day) -> List<Int> {
  painted = paint(day)
  List.filled_by(11, i => 22 + i).filter(x => has_ink(painted, Point { x, y: 6 }, ink_of('Y')))
}

test "the bell swings for as long as a Ding dong's banner is up, and not for a Sky high" {
  (start, key, title, sway) = each(("aw", "a", "Ding dong!", 1), ("", "w", "Sky high!", 0))
  var player = Player.new(first_day(), "\r{start}")
  at_rest = [25, 26, 27, 28, 29]
  expect bell_columns(player.state.day) == at_rest
  _ = player.dodge(key, lead: 10)
  for _ in 0..6 {
    for right in [-sway, -sway, -sway, sway, sway, sway] {
      expect player.screen().contains(title)
      expect bell_columns(player.state.day) == at_rest.map(x => x + right)
      wait(edit player, 1)
    }
  }

  for _ in 0..6 {
    expect not player.screen().contains(title) and bell_columns(player.state.day) == at_rest
    wait(edit player, 1)
  }
}

test "at every station, either way up, a cone is picked up at the rim that's drawn" {
  var day = Day.new(1)
  day.begin_teasing()
  for move in [Move.swing(:back), :swing(:up)] { day.play(move) }
  for _ in 0..each(0..3) { day.play(:swing(:forward)) }
  for _ in 0..each(0..3) { day.play(:swing(:down)) }
  if each(false, true) { day.play(:flip) }
  station = day.visit.paddle.station()
  wait_until(edit day, now => now.visit.is_held())
  day.play_and_wait([:twist], 10)
  rim = station.toward(day.visit.reach.hand.at, 1)
  expect has_ink(paint(day), rim, waffle[0])

  if each(false, true) { day.play(:flip) }
  day.play_and_wait([:swing(:forward)], 5)
  expect day.visit.paddle.tip == station and day.visit.mood.tricks.last() == :take_back
}

// Whether each pixel of a dropped cone passes the test.
fn all_pixels(cone: Point, is_right: fn(Point, Ink) -> Bool) -> Bool {
  for down, row in art.fallen_cone.lines() {
    for right, letter in row.bytes {
      if letter != '.' and not is_right(cone.moved(right - 2, down), ink_of(letter)) {
        return false
      }
    }
  }

  true
}

// The stage's size is written out here, to check the one that the rules and the picture share.
fn is_unclipped(cone: Point) -> Bool {
  all_pixels(cone, (at, _) => 0 <= at.x < 80 and 0 <= at.y < 36)
}

fn Day.play_and_wait(edit self, moves: [Move], ticks: Int) {
  for move in moves { @play(move) }
  wait(edit self, ticks)
}

// Follows the next cone that's dropped, all the way down to where it's painted on the ground.
fn expect_to_see_it_fall(edit day: Day) {
  next = day.visit.cones.on_ground.size
  wait_until(edit day, now => now.visit.cones.on_ground.size != next)
  for _ in 0..stage_height {
    expect is_unclipped(day.visit.cones.on_ground[next])
    day.tick()
  }

  (cone, painted) = (day.visit.cones.on_ground[next], paint(day))
  expect cone.y == 33 and all_pixels(cone, (at, ink) => has_ink(painted, at, ink))
}

test "a Dunce cap that's dropped from the top front station stays in the picture" {
  var day = Day.new(1)
  day.begin_teasing()
  day.play_and_wait([:swing(:back), :swing(:back)], 10)
  for _ in 0..2 {
    day.play_and_wait([:twist], 10)
    day.play_and_wait([:fetch_cone], 10)
  }

  for _ in 0..3 { day.play(:swing(:forward)) }
  for move in [Move.swing(:up), :flip] { day.play(move) }
  wait_until(edit day, now => now.visit.is_held())
  day.play(:twist)
  expect_to_see_it_fall(edit day)

  var frame = Frame.new((hud.columns, hud.rows))
  hud.draw(edit frame, day, has_captions: true)
  expect frame.text().contains("✓Dunce cap") and frame.text().contains("ground 3")
}

test "a cone that's twisted off upside down by the bell stays in the picture" {
  var day = Day.new(1)
  day.begin_teasing()
  day.play_and_wait([:swing(:back), :swing(:back), :swing(:up), :flip], 10)
  day.play(:twist)
  expect_to_see_it_fall(edit day)
}

test "the rules and the artwork agree on where a dropped cone fits" {
  for y in -5..stage_height + 5 {
    for x in -5..stage_width + 5 {
      expect fits_in_picture(Point { x, y }) == is_unclipped(Point { x, y })
    }
  }
}

test "from anywhere, a cone falls to the ground, and keeps its slant unless that would clip it" {
  for y in 0..stage_height {
    for x in 0..stage_width {
      if not is_unclipped(Point { x, y }) { continue }

      var dropped = Cones.new()
      for _ in 0..3 {
        dropped.nest()
        dropped.drop_outer(Point { x, y })
      }

      for _ in y..33 {
        before = dropped.on_ground
        dropped.fall()
        for i, slant in [-1, 0, 1] {
          drift = if is_unclipped(before[i].moved(slant, 1)) { slant } else { 0 }
          expect dropped.on_ground[i] == before[i].moved(drift, 1)
        }
      }
    }
  }
}

// Every scoop and grip that any swings, flips and fetches can bring about.
fn paddle_positions() -> Set<(Point, Point)> {
  var seen = Set.of([paddle.Paddle.new()]), unexplored = seen.keys()
  while unexplored.pop() is some(from) {
    var moved = List.filled(7, from)
    for i, direction in paddle.Direction.all { moved[i].swing(direction) }
    moved[4].flip()
    moved[5].glide(is_fetching: false)
    moved[6].glide(is_fetching: true)
    for to in moved {
      if not seen.has(to) { unexplored.push(to) }
      seen.add(to)
    }
  }

  Set.of(seen.map(it => (it.tip, it.grip())))
}

test "no paddle, however full, and no cone that it drops gets behind the sign for who's next" {
  var picture = Picture.new(_ => 0)
  for (tip, grip) in paddle_positions() {
    picture.line(sellers_hands, tip, 1)
    picture.stamp(grip.moved(-2, 0), art.fallen_cone, ink_of)
    for wobble in 0..2 { paint_treat(edit picture, tip, grip.moved(wobble, 0), 4) }
  }

  var frame = Frame.new((80, 18))
  picture.show(edit frame, 0)
  for row, width in [18, 14, 13] {
    expect frame.text().lines()[row].starts_with(" ".repeat(width))
  }
}

test "the next in line laughs at a fresh trick, and is bored by a repeat" {
  var day = Day.new(1)
  day.begin_teasing()
  (cheek, eyelid) = (watchers_neck.moved(-3, -4), watchers_neck.moved(-3, -5))
  (blush, black) = (in_shadow(ink_of('P')), ink_of('K'))
  for is_fresh in [true, false] {
    wait_until(edit day, now => now.visit.reach.hand.pose is :lunging(5))
    expect not has_ink(paint(day), cheek, blush) and not has_ink(paint(day), eyelid, black)
    day.play_and_wait([:flip], 5)
    expect has_ink(paint(day), cheek, blush) == is_fresh
    expect has_ink(paint(day), eyelid, black) == not is_fresh
  }
}

test "whoever is next is drawn in their own hair and shirt, and nobody watches the last turn" {
  var day = Day.new(each(0..6), is_shuffled: true)
  while day.phase is :greeting(_) {
    if day.line.turn % 3 == 0 { day.swap() }
    day.begin_teasing()
    painted = paint(day)
    for customer in Customer.all {
      look = art.look(customer)
      is_next = day.line.next()?.customer == customer
      expect has_ink(painted, watchers_neck, in_shadow(ink_of(look.shirt))) == is_next
      if is_next {
        // The top of the hair may be behind the paddle.
        for right, letter in look.hair.lines()[3].bytes {
          at = watchers_neck.moved(right - 5, -7)
          expect letter == '.' or has_ink(painted, at, in_shadow(ink_of(letter)))
        }
      }
    }

    day.play(:offer)
    wait_until(edit day, now => now.phase is :greeting(_) | :closed(_))
  }
}

test "the next in line never hides the paddle, the customer or a dropped cone" (seed: u32) {
  var rng = random.new(seed), day = Day.new(seed, is_shuffled: true)
  moves = every_move.filter(move => move is not :fetch_napkin | :offer)
  day.begin_teasing()
  day.play(:swing(:back))
  for _ in 0..6 {
    day.play_and_wait([pick_move(edit rng, moves), pick_move(edit rng, moves)], rng.below(25))

    // Whatever they had hidden would show if it were all painted again, over them.
    painted = paint(day)
    var again = copy painted
    paint_foreground(edit again, day)
    expect again == painted
  }
}
